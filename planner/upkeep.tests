import random
import /tests/fleets { numbered, play, play_without_breaks, pumps }

// A round reads every vacancy, so these count them.
test "retired items leave little behind, and their turns can all be used again" {
  set_time_limit(120s)
  var planner = Planner([pumps(numbered(List.filled(1000, 1000)), worth: 0.0)], 1)
  for item in 1..1000 { planner.retire("{item}") }
  _ = planner.next_round()
  timetable = planner.schedule.diary.timetable
  expect timetable.seats.size == 1 and timetable.vacancies.size < 200
  expect List.filled_by(1000, round => timetable.spare_visits(round)).sum() == 999
}

test "endless replacements leave little behind" {
  set_time_limit(120s)
  var planner = Planner([pumps(numbered([4, 4, 4]), worth: 0.0)], 1), rng = random.new(1)
  for _ in 0..3000 {
    planner.add(Item { name: "new", max_gap: rng.between(1000, 1_000_000) }, "pumps")
    planner.retire("new")
    timetable = planner.schedule.diary.timetable
    expect timetable.vacancies.size + timetable.seats.size < 200
  }
}

test "retired items leave little behind even when no new timetable is found" {
  var planner = Planner([pumps(numbered(List.filled(400, 20)), worth: 0.0)], 20)

  // Every gap now runs out in the next round, so no timetable can keep them all.
  for _ in 1..=19 { _ = planner.next_round() }
  for item in 50..400 { planner.retire("{item}") }
  expect planner.add(Item { name: "new", max_gap: 20 }, "pumps") succeeds

  for item in 0..50 { planner.report("{item}", :good) }
  play_without_breaks(edit planner, 60)
  expect planner.schedule.diary.timetable.vacancies.size < 200
}

// A new timetable takes as long as setup, so this counts the additions that need one. Once no lane
// is idle, the spare turns may all be too far apart for a gap, so README.md gives that its own
// cost.
test "few additions to a busy fleet need a new timetable while a lane is idle" {
  set_time_limit(120s)
  percent_needed = each(75.0, 85.0, 90.0)
  (shortest, longest) = each((5, 60), (10, 100), (30, 60))
  var rng = random.new(each(1, 2))
  gaps = List.filled_by(3000, _ => rng.between(shortest, longest))
  limit = (gaps.sum(gap => 100.0 / F64(gap)) / percent_needed).to_int() else panic("it's small")
  var planner = Planner([pumps(numbered(gaps), worth: 0.0)], limit), replanned = 0
  for oldest in 0..300 {
    if oldest % 5 == 0 { _ = play(edit planner) }
    gap = rng.between(shortest, longest)
    var diary = copy planner.schedule.diary
    deadlines = deadlines_of(planner.items)
    if diary.timetable.idle_lanes > 0 and not diary.add(gap, deadlines) { replanned += 1 }
    planner.add(Item { name: "new {oldest}", max_gap: gap }, "pumps")
    planner.retire("{oldest}")
  }

  expect replanned <= 15
}
