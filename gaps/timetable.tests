test "a gap is kept only by a seat whose turns are always that close" {
  regular = Seat.regular(Beat { period: 3, phase: 1 })
  irregular = Seat.irregular(Pattern { waits: [0, 1, 0, 2, 1] })
  found = Timetable { seats: [each(regular, irregular), none], vacancies: [], idle_lanes: 0 }
  expect found.keeps_gap(0, 3) and not found.keeps_gap(0, 2)
  expect not found.keeps_gap(1, 3) and not found.keeps_gap(2, 3)
}
