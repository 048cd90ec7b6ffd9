import ./calendar { Date }
import ./helpers { monday }

test "records with a date twice, or out of order, are refused" {
  (first, friday, second) =
    (Day(monday(1)), Day(Date { week: 1, weekday: :friday }), Day(monday(2)))
  expect are_in_order([]) and are_in_order([first, friday, second])
  expect not are_in_order([first, first])
  expect not are_in_order([friday, first])
  expect not are_in_order([first, second, friday])
}
