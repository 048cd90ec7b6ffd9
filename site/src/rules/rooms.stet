// The meeting rooms, from the smallest to the largest.
pub table Room | title: Str | seats: Int {
  nook         | "Nook"     | 2
  cabin        | "Cabin"    | 4
  snug         | "Snug"     | 4
  library      | "Library"  | 6
  studio       | "Studio"   | 8
  loft         | "Loft"     | 14
}

pub type People = Int where it >= 1
