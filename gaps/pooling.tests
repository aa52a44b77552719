import ./helpers { expect_sound }
import ./timetable { end_of_time }

test "long gaps share the turns that the short ones leave, wherever they're listed" {
  gaps: List<Gap?> = [none, 90, 3, 200, 5, none, end_of_time, 5, 70, 1000, 70]
  expect packing.pack(gaps, 1) is none
  expect_sound(pool(gaps, 1) else panic("it should fit"), gaps, 1, 2500)
}

test "gaps that can't be met aren't pooled" {
  expect pool([2, 3, 1000], 1) is none
  expect pool([1, end_of_time], 1) is none
}
