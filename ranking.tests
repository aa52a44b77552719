fn priced(price: Price, waited: Int = 1) -> Candidate {
  Candidate {
    reason: :high_price,
    is_booked: false,
    was_offered: false,
    queue_order: 100,
    price,
    waited,
  }
}

test "the highest prices are chosen, highest first" {
  expect choose([priced(0.2), priced(0.9), priced(0.1), priced(0.5)], 2) == [1, 3]
}

test "a tie goes to the longer wait, and then to the earlier item" {
  expect choose([priced(0.5, 1), priced(0.5, 3), priced(0.5, 1)], 2) == [1, 0]
}

test "a limit above the number of items lists each of them once" {
  expect choose([priced(0.0), priced(1.0)], Int.max_value()) == [1, 0]
  expect choose([], 3).is_empty()
}

test "an item at its gap comes first, and then one that's booked, whatever their prices" {
  early = Candidate { ..priced(0.2), is_booked: true, reason: :ahead_of_gap }
  at_gap = Candidate { ..priced(0.1), is_booked: true, reason: :at_max_gap }
  expect choose([priced(9.0), priced(8.0), early, at_gap], 3) == [3, 2, 0]
}

test "an overdue item takes the place of a higher price, but not of a booking" {
  overdue = Candidate { ..priced(0.1), reason: :overdue }
  booked = Candidate { ..priced(0.2), is_booked: true, reason: :ahead_of_gap }
  expect choose([priced(9.0), booked, overdue], 2) == [2, 1]
  expect choose([priced(9.0), booked, overdue], 1) == [1]
}

test "an overdue item's turn gives way to an item at its gap, but not to another overdue one" {
  has_turn = Candidate { ..priced(5.0), is_booked: true, reason: :overdue }
  overdue = Candidate { ..priced(9.0), reason: :overdue }
  at_gap = Candidate { ..priced(0.1), reason: :at_max_gap }
  expect choose([has_turn, overdue, at_gap], 1) == [2]
  expect choose([has_turn, overdue, at_gap], 2) == [0, 2]
}

test "as the limit rises, the visits go to each need in turn, whatever the prices" {
  at_gap = Candidate { ..priced(0.0), reason: :at_max_gap, queue_order: 10 }
  early = Candidate { ..priced(0.0), reason: :ahead_of_gap, queue_order: 12 }
  overdue = Candidate { ..priced(0.0), reason: :overdue, queue_order: 9 }
  by_need = [
    at_gap,
    Candidate { ..at_gap, price: 1.0, was_offered: true },
    Candidate { ..early, price: 2.0, queue_order: 11 },
    Candidate { ..early, price: 4.0 },
    Candidate { ..early, price: 3.0, waited: 2 },
    Candidate { ..early, price: 3.0 },
    Candidate { ..overdue, price: 5.0, is_booked: true },
    Candidate { ..overdue, price: 7.0, was_offered: true },
    Candidate { ..overdue, price: 6.0, queue_order: 8 },
    // Once an early visit has been missed, the rounds that are left don't count.
    Candidate { ..early, price: 9.0, was_offered: true },
    Candidate { ..early, price: 8.0, was_offered: true, queue_order: 11 },
    Candidate { ..priced(0.0), reason: :requested, queue_order: 0 },
    Candidate { ..priced(11.0), reason: :requested, queue_order: 1 },
    priced(10.0),
  ]

  limit = each(1..=by_need.size)
  chosen = choose(by_need.reversed(), limit).map(position => by_need.size - 1 - position)
  expect chosen.sorted() == List.filled_by(limit, rank => rank)
}
