import ./timetable { Gap, Timetable }

// Walks through the rounds, and expects every gap and the limit to be kept.
pub fn expect_sound(timetable: Timetable, gaps: [Gap?], limit: Int, rounds: Int) {
  expect timetable.seats.map(seat => seat is none) == gaps.map(gap => gap is none)
  for item, gap in gaps {
    if gap is some(longest) { expect timetable.keeps_gap(item, longest) }
  }

  var last_turns = List.filled(gaps.size, 0)
  for round in 1..=rounds {
    var turns = 0
    for item, gap in gaps {
      seat = timetable.seats[item] else continue
      if seat.has_turn(round) {
        expect seat.next_turn(last_turns[item]) == round
        last_turns[item] = round
        turns += 1
      }

      expect gap is some(longest) and round - last_turns[item] < longest
    }

    expect timetable.spare_visits(round) >= 0
    expect turns + timetable.spare_visits(round) == limit
  }
}
