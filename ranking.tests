fn priced(price: Price, waited: Int = 1) -> Candidate {
  Candidate { reason: :high_price, is_booked: false, price, waited }
}

test "the highest prices are chosen, highest first" {
  expect choose([priced(0.2), priced(0.9), priced(0.1), priced(0.5)], 2) == [1, 3]
}

test "a tie goes to the longer wait, and then to the earlier item" {
  expect choose([priced(0.5, 1), priced(0.5, 3), priced(0.5, 1)], 2) == [1, 0]
}

test "a limit above the number of items lists each of them once" {
  expect choose([priced(0.0), priced(1.0)], Int.max_value()) == [1, 0]
  expect choose([], 3).is_empty()
}

test "an item at its gap comes first, and then one that's booked, whatever their prices" {
  early = Candidate { ..priced(0.2), is_booked: true, reason: :ahead_of_gap }
  at_gap = Candidate { ..priced(0.1), is_booked: true, reason: :at_max_gap }
  expect choose([priced(9.0), priced(8.0), early, at_gap], 3) == [3, 2, 0]
}

test "an overdue item takes the place of a higher price, but not of a booking" {
  overdue = Candidate { ..priced(0.1), reason: :overdue }
  booked = Candidate { ..priced(0.2), is_booked: true, reason: :ahead_of_gap }
  expect choose([priced(9.0), booked, overdue], 2) == [2, 1]
  expect choose([priced(9.0), booked, overdue], 1) == [1]
}

test "an overdue item's turn gives way to an item at its gap, but not to another overdue one" {
  has_turn = Candidate { ..priced(5.0), is_booked: true, reason: :overdue }
  overdue = Candidate { ..priced(9.0), reason: :overdue }
  at_gap = Candidate { ..priced(0.1), reason: :at_max_gap }
  expect choose([has_turn, overdue, at_gap], 1) == [2]
  expect choose([has_turn, overdue, at_gap], 2) == [0, 2]
}
