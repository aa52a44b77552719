import ./helpers { expect_sound }

// The model starts from every combination of waits, and strikes out those from which each choice of
// visits breaks a gap or leads to one that's struck out. The gaps can be met if any is left.
fn can_be_met(gaps: [Int], limit: Int) -> Bool {
  var states: List<List<Int>> = [[]]
  for gap in gaps {
    states = states.flat_map(waits => List.filled_by(gap, wait => waits + [wait]))
  }

  choices = List
    .filled_by(1 << gaps.size, bits => List.filled_by(gaps.size, i => (bits >> i) & 1))
    .filter(visited => visited.sum() <= limit)
  loop {
    alive = Set.of(states)
    states.retain(waits => choices.any(visited => {
      alive.has(List.filled_by(gaps.size, i => if visited[i] == 1 { 0 } else { waits[i] + 1 }))
    }))

    if states.size == alive.size { return not states.is_empty() }
  }
}

fn expect_settled(plain_gaps: [Int], limit: Int) {
  gaps = plain_gaps.map(gap => some(Gap(gap)))
  match search(gaps, limit) {
    :found(found) => expect_sound(found, gaps, limit, 200)
    :impossible => expect not can_be_met(plain_gaps, limit)
    :undecided => panic("{plain_gaps} is small enough to settle")
  }
}

test "the model knows the standard examples" {
  expect can_be_met([2, 4, 4], 1) and can_be_met([3, 4, 5, 8], 1)
  expect not can_be_met([2, 3, 20], 1) and not can_be_met([3, 4, 5, 7], 1)
}

test "every four gaps up to 8 are settled rightly, with one visit a round" {
  a = each(1..=8)
  for b in a..=8 {
    for c in b..=8 {
      for d in c..=8 { expect_settled([c, a, d, b], 1) }
    }
  }
}

test "every five gaps up to 5 are settled rightly, with two visits a round" {
  a = each(1..=5)
  for b in a..=5 {
    for c in b..=5 {
      for d in c..=5 {
        for e in d..=5 { expect_settled([c, a, e, d, b], 2) }
      }
    }
  }
}

test "items with no gap get no seat, and a long gap gets more turns than it needs" {
  gaps: List<Gap?> = [none, 3, 5, none, 5, 9, 1000]
  limit = each(1, 9)
  :found(found) = search(gaps, limit) else panic("it should be found")
  expect_sound(found, gaps, limit, 500)
}

test "gaps that were shortened for the search aren't called impossible" {
  expect search([2, 3, longest_gap], 1) is :impossible
  expect search([2, 3, longest_gap + 1], 1) is :undecided
}

test "gaps that the search gives up on aren't called impossible" {
  // Taking these in turn would meet them.
  expect search(List.filled(64_000, some(Gap(64))), 1000) is :undecided
}
