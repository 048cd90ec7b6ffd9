// The rooms of the made-up coworking space.
import ../rules/rooms { Room, Rooms }

pub const nook = Room { id: 0, title: "Nook", seats: 2 }
pub const cabin = Room { id: 1, title: "Cabin", seats: 4 }
pub const snug = Room { id: 2, title: "Snug", seats: 4 }
pub const library = Room { id: 3, title: "Library", seats: 6 }
pub const studio = Room { id: 4, title: "Studio", seats: 8 }
pub const loft = Room { id: 5, title: "Loft", seats: 14 }

pub const all_rooms: Rooms = [nook, cabin, snug, library, studio, loft]
