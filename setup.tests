import ./tests/fleets { pumps }

fn fleet(size: Size) -> Class { pumps(List.filled_by(size, i => Item { name: "{i}" })) }

test "the default guess is one change in a tour of all the items, or in 10 rounds" {
  (limit, rounds) = each((1, 1000.0), (3, 334.0), (99, 11.0), (500, 10.0), (Int.max_value(), 10.0))
  expect default_guess([fleet(300), fleet(700)], limit)
    == Guess { rates: Rates { decay: 1.0 / rounds, recovery: 1.0 / rounds }, weight: rounds }
}
