// Compares the planner with a logbook, which only notes what happened, and works out all that it
// says from that. It shares the planner's formulas and its diary, which have their own tests in
// model/ and gaps/. So this checks what the planner feeds them, and what it does with their
// answers.
import attention { Class, ClassStatus, Finding, Guess, Item, ItemStatus, Planner, Rates, Visit }
import random
import ./fleets
import /gaps/diary { Diary }
import /gaps/packing
import /gaps/pooling
import /gaps/search
import /gaps/timetable { Gap }
import /model/drift { Sighting }
import /model/learning { Evidence }
import /model/whittle

data Report { round: Int, name: Text, finding: Finding }

data Logbook {
  classes: List<Class>,
  limit: Int,
  diary: Diary,
  round: Int = 0,
  reports: List<Report> = [],
  // The items that have come due, and haven't been reported since.
  due: Set<Text> = Set(),
  // The items that were listed for their gaps, and haven't been reported since.
  missed: Set<Text> = Set(),
}

// It has the timetable that setup would find.
fn diary_for(classes: [Class], limit: Int) -> Diary {
  gaps = classes.flat_map(class => class.items.map(item => Gap.of(try item.max_gap)))
  if packing.pack(gaps, limit) is some(packed) { return Diary(packed) }
  if search.search(gaps, limit) is :found(found) { return Diary(found) }
  Diary(pooling.pool(gaps, limit) else panic("setup accepted these gaps"))
}

fn sighting_in(reports: [Report], name: Str, round: Int) -> Sighting? {
  last = try reports.last_where(report => report.name == name)
  Sighting { left: if last.finding is :left_bad { :bad } else { :good }, age: round - last.round }
}

fn Logbook.items(self) -> List<Item> { @classes.flat_map(class => copy class.items) }

fn Logbook.class_status(self, class: Class) -> ClassStatus {
  tour = max((F64(@items().size) / F64(@limit)).ceil(), 10.0)
  guess = class.guess
    else Guess { rates: Rates { decay: 1.0 / tour, recovery: 1.0 / tour }, weight: tour }

  own = @reports.filter(report => class.items.any(item => item.name == report.name))
  var evidence = Evidence(guess.rates, guess.weight)
  for at, report in own {
    previous = sighting_in(own[..at], report.name, report.round) else continue
    evidence.add(previous, if report.finding is :good { :good } else { :bad })
  }

  ClassStatus {
    rates: evidence.likeliest_rates(),
    pricing_rates: evidence.rates_leaning(if class.purpose is :repair { :bad } else { :good }),
    reports: own.size,
  }
}

// The line that each item would have in this round's list.
fn Logbook.lines(self, learned: Map<Text, ClassStatus>) -> List<Visit> {
  @classes.flat_map(class => class.items.map(item => {
    sighting = sighting_in(@reports, item.name, @round)
    waited = sighting?.age else @round
    gap = item.max_gap else Int.max_value()
    chance_good = drift.chance_good(learned[class.name].rates, sighting)
    Visit {
      item: ItemStatus { name: item.name, class: class.name, chance_good, waited },
      reason: if waited > gap {
        :overdue
      } else if waited == gap {
        :at_max_gap
      } else if @due.has(item.name) {
        :ahead_of_gap
      } else {
        :high_price
      },
      price: class.worth
        * whittle.index(class.purpose, learned[class.name].pricing_rates, sighting),
    }
  }))
}

// Moves on one round, and says of each item whether it has just come due.
fn Logbook.advance(edit self) -> List<Bool> {
  items = @items()
  deadlines: List<Int?> = items.map(item => {
    last = @reports.last_where(report => report.name == item.name)
    (last?.round else 0) + try item.max_gap
  })

  @round += 1
  has_turn = @diary.advance(deadlines)
  for at, item in items {
    if has_turn[at] { @due.add(item.name) }
  }

  has_turn
}

// Plans some rounds with no reports between them, and returns the last one's list.
fn Logbook.follow(edit self, edit planner: Planner, rounds: Int) -> List<Visit> {
  learned = Map.of(@classes, class => (class.name, @class_status(class)))
  expect planner.class_statuses() == learned

  var visits = List<Visit>()
  for _ in 0..rounds {
    visits = planner.next_round()
    has_turn = @advance()
    lines = @lines(learned)
    expect planner.round() == @round and planner.class_statuses() == learned
    expect planner.item_statuses() == Map.of(lines, line => (line.item.name, line.item))
    expect visits.size == min(@limit, lines.size)
    expect visits == @best_of(lines, has_turn)
    for visit in visits {
      if visit.reason != :high_price { @missed.add(visit.item.name) }
    }
  }

  visits
}

// Picks the lines that get a visit, and then puts them in the order of the list.
fn Logbook.best_of(self, lines: [Visit], has_turn: [Bool]) -> List<Visit> {
  items = @items()
  by_need = List.filled_by(lines.size, at => at).sorted_by(at => {
    line = lines[at]
    rounds_left = (items[at].max_gap else Int.max_value()) - line.item.waited
    was_missed = @missed.has(line.item.name)
    group = if rounds_left == 0 {
      (1, Int(was_missed))
    } else if rounds_left > 0 and @due.has(line.item.name) and not was_missed {
      (2, rounds_left)
    } else if rounds_left < 0 {
      (3, Int(not has_turn[at]))
    } else if was_missed {
      (4, 0)
    } else {
      (5, 0)
    }

    (group, -line.price, -line.item.waited)
  })

  by_need.first_items(@limit)
    .sorted()
    .map(at => lines[at])
    .sorted_by(line => (max(Int(line.reason), 1), -line.price, -line.item.waited))
}

fn random_class(edit rng: random.Rng, name: Str) -> Class {
  rates = Rates { decay: rng.float().powi(3), recovery: rng.float().powi(3) }
  Class {
    name,
    purpose: if rng.chance(0.5) { :repair } else { :use },
    worth: F64(rng.below(4)),
    guess: if rng.chance(0.5) { Guess { rates, weight: 10.0.powi(rng.below(4)) } } else { none },
    items: List.filled_by(rng.below(9), i => Item {
      name: "{name}.{i}",
      max_gap: if rng.chance(0.3) { rng.between(2, 40) } else { none },
    }),
  }
}

test "all that the planner says follows from the reports" (seed: Int) {
  set_time_limit(120s)
  var rng = random.new(seed)
  classes = List.filled_by(rng.between(1, 3), class => random_class(edit rng, "{class}"))
  limit = rng.between(1, 4)
  expect_agreement(classes, limit, edit rng)
}

test "the right items are listed when the gaps need most of the visits" (seed: Int) {
  set_time_limit(120s)
  var rng = random.new(seed)
  limit = rng.between(1, 3)
  items = fleets.crowded(edit rng, limit)
  class = Class { ..random_class(edit rng, "crowded"), items }
  expect_agreement([class], limit, edit rng)
}

// The caretaker misses some visits, makes some of its own, and now and then stays away for long.
fn expect_agreement(classes: [Class], limit: Int, edit rng: random.Rng) {
  var planner = Planner(classes, limit) catch :gaps_exceed_limit(_)
      | :gaps_collide
      | :gaps_too_tight {
    return
  }

  var logbook = Logbook { classes, limit, diary: diary_for(classes, limit) }
  var visits = List<Visit>()
  for _ in 0..20 {
    for item in logbook.items() {
      is_listed = visits.any(visit => visit.item.name == item.name)
      if not rng.chance(if is_listed { 0.8 } else { 0.05 }) { continue }
      finding = Finding.all[rng.below(3)]
      planner.report(item.name, finding)
      logbook.due.swap_remove(item.name)
      logbook.missed.swap_remove(item.name)
      logbook.reports.push(Report { round: logbook.round, name: item.name, finding })
    }

    visits = logbook.follow(edit planner, if rng.chance(0.1) { rng.between(2, 150) } else { 1 })
  }
}
