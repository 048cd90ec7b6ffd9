import ../sample/floor
import ./calendar { Date }
import ./helpers { monday }

test "records with a date twice, or out of order, are refused" {
  (first, friday, second) = (
    Day(monday(1), floor.all_rooms),
    Day(Date { week: 1, weekday: :friday }, floor.all_rooms),
    Day(monday(2), floor.all_rooms),
  )
  expect are_in_order([]) and are_in_order([first, friday, second])
  expect not are_in_order([first, first])
  expect not are_in_order([friday, first])
  expect not are_in_order([first, second, friday])
}
