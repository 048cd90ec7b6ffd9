pub const members: List<Text> = [
  "Amara", "Bashir", "Carmen", "Dev", "Elif", "Femi", "Greta", "Hiro", "Imani", "Jonas", "Kavya",
  "Luca", "Mei", "Noor", "Oskar", "Priya", "Quinn", "Rosa", "Sanjay", "Tilda", "Umar", "Vera",
  "Wen", "Ximena", "Yusuf", "Zofia",
]

pub const series_titles: List<Text> = [
  "Growth sync", "Design crit", "Investor update", "Sprint planning", "Podcast taping",
  "Pipeline review", "Founders' hour", "Hiring huddle", "Roadmap check-in", "Client call block",
  "Writing club", "Bug triage", "Pitch practice", "Finance catch-up", "Mentor hour",
  "Launch war room", "Content planning", "Team retro", "User interviews", "Spanish lesson",
  "Metrics review", "Partner sync", "Demo rehearsal", "Grant writing",
]
