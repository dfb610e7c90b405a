// The tests all camp in July 2027, whose first day is a Thursday.
pub fn july(day: Int) -> Date { Date.of(2027, 7, day) else panic("July has no such day") }

pub fn days(arrives: Int, leaves: Int) -> Stay {
  Stay { arrives: july(arrives), leaves: july(leaves) }
}

test "a stay has at least one night" {
  expect days(2, 3).is_valid() and days(2, 3).night_count() == 1
  expect not days(2, each(1, 2)).is_valid()
}

test "a keeper is there on the day that their giver leaves, and stays longer" {
  giver = days(2, 4)
  expect days(each(1, 3, 4), 5).can_take_over_from(giver)
  expect not days(2, each(3, 4)).can_take_over_from(giver)
  expect not days(5, 6).can_take_over_from(giver)
}
