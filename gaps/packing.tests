import random
import ./helpers { expect_sound }
import ./timetable { end_of_time }

type SmallGap = Int where 1 <= it <= 40
type SmallLimit = Int where 1 <= it <= 4

fn expect_packed(gaps: [Gap?], limit: Int) {
  expect_sound(pack(gaps, limit) else panic("it should fit"), gaps, limit, 300)
}

test "gaps that fill every round exactly are packed" {
  expect_packed([4, 2, 4], 1)
  expect_packed([2, 6, 6, 6], 1)
  expect_packed([15, 15, 15, 15, 15, 9, 9, 9, 3], 1)
  expect_packed([1, 3, 3, none, 3], 2)
  expect_packed(List.filled(35, some(Gap(7))), 5)
}

test "gaps that don't divide each other are rounded down" {
  expect_packed([2, 3], 1)
  expect_packed([3, 4, 5], 1)
  expect_packed([5, 6, 7, 8, 9], 1)
}

test "gaps that fit only as doublings of a shorter one are packed" {
  expect_packed([5, 7, 8, 9, 9, 11], 1)
  expect_packed([7, 8, 10, 10, 10, 10, 12, 12], 1)

  // These fill every round as 19 and 38.
  expect_packed(List.filled_by(37, i => some(Gap(if i == 0 { 23 } else { 38 + i % 8 }))), 1)
}

test "gaps that are spread evenly over a doubling are packed" {
  // These need 87% of the visits.
  expect_packed(List.filled_by(250, i => some(Gap(200 + i * 4 / 5))), 1)
}

test "gaps that can't be met aren't packed" {
  expect pack([2, 2, 2], 1) is none
  expect pack([2, 3, 100], 1) is none
  expect pack([1, end_of_time], 1) is none
}

test "the longest gaps and the largest limit are packed" {
  expect_packed([2, end_of_time, end_of_time - 1, 1_000_000_007], 1)
  expect_packed([2, none], Int.max_value())
}

test "whatever is packed keeps every gap and the limit" (small: [SmallGap?], limit: SmallLimit) {
  gaps = small.map(gap => gap.map(rounds => Gap(rounds)))
  if pack(gaps, limit) is some(packed) { expect_sound(packed, gaps, limit, 300) }
}

test "gaps that need half of the limit are always packed" (seed: Int, limit: SmallLimit) {
  var rng = random.new(seed), gaps = List<Gap?>(), needed = 0.0
  longest = rng.between(2, 100)
  loop {
    gap = rng.between(2, longest)
    needed += 1.0 / F64(gap)
    if needed > F64(limit) / 2.0 { break }
    gaps.push(gap)
  }

  expect_packed(gaps, limit)
}

// Seating an item reads every vacancy, and so does finding a round's spare visits.
test "a large fleet leaves few vacancies, however varied its gaps and however high the limit" {
  set_time_limit(120s)
  longest = each(10_000, 1_000_000, end_of_time)
  limit = each(10, 5000)
  var rng = random.new(1)
  gaps = List.filled_by(20_000, _ => some(Gap(rng.between(1000, longest))))
  packed = pack(gaps, limit) else panic("it should fit")
  expect packed.vacancies.size < 1000
  expect_sound(packed, gaps, limit, 10)
}
