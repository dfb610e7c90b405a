import ../share/stay { july }

test "a day has passed only once it's over in every time zone" {
  noon_next_day = july(5).start_of_day() + 12h
  expect not has_passed(july(4), noon_next_day - 1s)
  expect has_passed(july(4), noon_next_day)
}
