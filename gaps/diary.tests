import random
import ./packing

// The items that are due in each round, if they're all visited, along with any that `extra` names.
fn due_by_round(gaps: [Gap?], limit: Int, rounds: Int, extra: fn(Int) -> Int?) -> List<List<Int>> {
  var diary = Diary(packing.pack(gaps, limit) else panic("it should fit"))
  var deadlines: List<Int?> = gaps.map(gap => gap.map(first => Int(first)))
  List.filled_by(rounds, _ => {
    var due = List<Int>()
    for item, is_due in diary.advance(deadlines) {
      if is_due {
        due.push(item)
        expect_no_room(diary, deadlines[item] else panic("a due item has a deadline"))
      }

      if gaps[item] is some(gap) and (is_due or extra(diary.today) == item) {
        deadlines[item] = diary.today + gap
      }

      expect (deadlines[item] else end_of_time) > diary.today
    }

    expect due.size <= limit
    expect diary.spare_left.all((round, _) => round > diary.today)
    due
  })
}

// An item may go early only if the last 64 rounds up to its deadline have no spare visit left.
fn expect_no_room(diary: Diary, deadline: Int) {
  for round in max(diary.today, deadline - 64) + 1..=deadline {
    var borrowed = 0
    for item, seat in diary.timetable.seats {
      own = seat else continue
      if diary.bookings[item]?.round == round and not own.has_turn(round) { borrowed += 1 }
    }

    expect borrowed == diary.timetable.spare_visits(round)
  }
}

fn rounds_due(item: Int, due: [List<Int>]) -> List<Int> {
  List.filled_by(due.size, i => i + 1).filter(round => due[round - 1].has(item))
}

test "with room to spare, an item is due exactly at its gap" {
  due = due_by_round([7, none, 10], 1, 45, _ => none)
  expect rounds_due(0, due) == [7, 14, 21, 28, 35, 42]
  expect rounds_due(1, due).is_empty()
  expect rounds_due(2, due) == [10, 20, 30, 40]
}

test "a visit that's made for another reason restarts the gap" {
  due = due_by_round([5], 1, 20, round => if round is 3 | 6 { 0 } else { none })
  expect rounds_due(0, due) == [11, 16]
}

test "items that would reach their gaps together are spread over the rounds before" {
  due = due_by_round([3, 3, 3], 1, 6, _ => none)
  expect due == [[1], [2], [0], [1], [2], [0]]
}

test "an item that isn't visited is due again at each of its turns" {
  var diary = Diary(packing.pack([3], 1) else panic("it should fit"))
  expect rounds_due(0, List.filled_by(9, _ => if diary.advance([3])[0] { [0] } else { [] }))
    == [3, 6, 9]
}

test "no gap is missed and no round is overbooked, whatever else is visited" (seed: Int) {
  var rng = random.new(seed), gaps = List<Gap?>()
  limit = rng.between(1, 3)
  longest = 1 << rng.between(2, 7)
  for _ in 0..rng.between(1, 40) {
    gaps.push(rng.between(1, longest))
    if packing.pack(gaps, limit) is none { gaps[gaps.size - 1] = none }
  }

  extras = List.filled_by(301, _ => rng.below(gaps.size))
  _ = due_by_round(gaps, limit, 300, round => extras[round])
}

// Item 0's turns are the even rounds, item 1's are 1, 5, 9 and so on, and item 2's are the rest.
fn resumed(deadlines: [Int?]) -> Diary? {
  Diary.resume(packing.pack([2, 4, 4], 1) else panic("it should fit"), 0, deadlines)
}

test "a full timetable is taken up only if every first turn is in time, or too late to matter" {
  expect resumed([2, 1, 3]) is not none
  expect resumed([2, 1, 2]) is none
  expect resumed([2, 1, 0]) is not none
}

// Item 0 needs round 1, which is item 1's turn. Only rounds 3, 7, 11 and so on are spare.
fn with_a_turn_lent() -> Diary {
  packed = packing.pack([2, 4], 1) else panic("it should fit")
  Diary.resume(packed, 0, [1, 4]) else panic("item 1 can wait")
}

test "an item that can wait lends its first turn to one that can't" {
  var diary = with_a_turn_lent()
  expect diary.advance([1, 4]) == [true, false]
}

test "a turn that was lent isn't given away again when its item is removed" {
  var diary = with_a_turn_lent()
  diary.remove(1)
  if each(false, true) {
    diary.release_held_seat()

    // Rounds 3, 7 and so on are free again, but round 1 isn't.
    expect diary.add(4, [1])
    expect not diary.add(4, [1, 4])
  } else {
    gap = each(4, 8)
    expect diary.add(gap, [1])
    expect diary.advance([1, gap]) == [true, false]
  }
}
