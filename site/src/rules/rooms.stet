// The meeting rooms.

pub type People = Int where it >= 1

// A room's id is its position among the building's rooms. A day may have only some of them.
pub data Room { key id: Int, title: Text, seats: People }

// From the smallest to the largest, so the first room that will do is the smallest.
pub type Rooms = List<Room> where are_in_order(it)

fn are_in_order(rooms: [Room]) -> Bool {
  claim result == every later in 0..rooms.size {
    every earlier in 0..later {
      rooms[earlier].id < rooms[later].id and rooms[earlier].seats <= rooms[later].seats
    }
  }

  for i in 1..rooms.size {
    if rooms[i - 1].id >= rooms[i].id or rooms[i - 1].seats > rooms[i].seats { return false }
  }

  true
}

test "rooms that are out of order, or misnumbered, are refused" {
  (attic, hall) =
    (Room { id: 0, title: "Attic", seats: 4 }, Room { id: 1, title: "Hall", seats: 4 })
  expect are_in_order([attic, hall])
  expect are_in_order([hall])
  expect not are_in_order([hall, attic]) and not are_in_order([hall, hall])
  expect not are_in_order([attic, Room { ..hall, seats: 3 }])
}
