// Compares the planner with a logbook, which only notes what happened, and works out all that it
// says from that. It shares the planner's formulas, which have their own tests in model/. So
// this checks what the planner feeds them, and what it does with their answers.
import attention { Class, ClassStatus, Finding, Guess, Item, ItemStatus, Planner, Rates, Visit }
import random
import /model/drift { Sighting }
import /model/learning { Evidence }
import /model/whittle

data Report { round: Int, name: Text, finding: Finding }

data Logbook {
  classes: List<Class>,
  limit: Int,
  round: Int = 0,
  reports: List<Report> = [],
  // The items that were listed for their gaps, and haven't been reported since.
  missed: Set<Text> = Set(),
}

fn sighting_in(reports: [Report], name: Str, round: Int) -> Sighting? {
  last = try reports.last_where(report => report.name == name)
  Sighting { left: if last.finding is :left_bad { :bad } else { :good }, age: round - last.round }
}

fn Logbook.items(self) -> List<Item> { @classes.flat_map(class => copy class.items) }

fn Logbook.class_status(self, class: Class) -> ClassStatus {
  tour = max((F64(@items().size) / F64(@limit)).ceil(), 10.0)
  guess = class.guess
    else Guess { rates: Rates { decay: 1.0 / tour, recovery: 1.0 / tour }, weight: tour }

  own = @reports.filter(report => class.items.any(item => item.name == report.name))
  var evidence = Evidence(guess.rates, guess.weight)
  for at, report in own {
    previous = sighting_in(own[..at], report.name, report.round) else continue
    evidence.add(previous, if report.finding is :good { :good } else { :bad })
  }

  ClassStatus {
    rates: evidence.likeliest_rates(),
    pricing_rates: evidence.rates_leaning(if class.purpose is :repair { :bad } else { :good }),
    reports: own.size,
  }
}

// The line that each item would have in this round's list, unless it were early for its gap.
fn Logbook.lines(self, learned: Map<Text, ClassStatus>) -> List<Visit> {
  @classes.flat_map(class => class.items.map(item => {
    sighting = sighting_in(@reports, item.name, @round)
    waited = sighting?.age else @round
    gap = item.max_gap else Int.max_value()
    chance_good = drift.chance_good(learned[class.name].rates, sighting)
    Visit {
      item: ItemStatus { name: item.name, class: class.name, chance_good, waited },
      reason: if waited > gap {
        :overdue
      } else if waited == gap {
        :at_max_gap
      } else {
        :high_price
      },
      price: class.worth
        * whittle.index(class.purpose, learned[class.name].pricing_rates, sighting),
    }
  }))
}

// Plans some rounds with no reports between them, and returns the last one's list.
fn Logbook.follow(edit self, edit planner: Planner, rounds: Int) -> List<Visit> {
  learned = Map.of(@classes, class => (class.name, @class_status(class)))
  expect planner.class_statuses() == learned

  var visits = List<Visit>()
  for _ in 0..rounds {
    visits = planner.next_round()
    @round += 1
    lines = @lines(learned)
    expect planner.round() == @round and planner.class_statuses() == learned
    expect planner.item_statuses() == Map.of(lines, line => (line.item.name, line.item))
    expect visits.size == min(@limit, lines.size)
    @expect_best(visits, lines)
    for visit in visits {
      if visit.reason != :high_price { @missed.add(visit.item.name) }
    }
  }

  visits
}

// The logbook has no timetable. So it takes the planner's word for which items go early for their
// gaps, and for which missed ones there's room for in a round that the gaps fill.
fn Logbook.expect_best(self, visits: [Visit], lines: [Visit]) {
  items = @items()
  is_full_of_gaps = visits.all(visit => visit.reason != :high_price)
  var ranked = List<Visit>()
  for at, line in lines {
    was_missed = @missed.has(line.item.name)
    listed_for = visits.first_where(visit => visit.item.name == line.item.name)?.reason
    if listed_for == :ahead_of_gap {
      expect items[at].max_gap is some(gap) and line.item.waited < gap
      ranked.push(Visit { ..line, reason: :ahead_of_gap })
    } else if not (was_missed and listed_for is none and is_full_of_gaps) {
      ranked.push(line)
    }

    if was_missed and not is_full_of_gaps { expect listed_for is some(why) and why != :high_price }
    if line.reason != :high_price and not was_missed { expect listed_for == :at_max_gap }
  }

  ranked.sort_by(line => (max(Int(line.reason), 1), -line.price, -line.item.waited))
  expect visits == ranked.first_items(visits.size)
}

fn random_class(edit rng: random.Rng, name: Str) -> Class {
  rates = Rates { decay: rng.float().powi(3), recovery: rng.float().powi(3) }
  Class {
    name,
    purpose: if rng.chance(0.5) { :repair } else { :use },
    worth: F64(rng.below(4)),
    guess: if rng.chance(0.5) { Guess { rates, weight: 10.0.powi(rng.below(4)) } } else { none },
    items: List.filled_by(rng.below(9), i => Item {
      name: "{name}.{i}",
      max_gap: if rng.chance(0.3) { rng.between(2, 40) } else { none },
    }),
  }
}

// The caretaker misses some visits, makes some of its own, and now and then stays away for long.
test "all that the planner says follows from the reports" (seed: Int) {
  set_time_limit(120s)
  var rng = random.new(seed)
  classes = List.filled_by(rng.between(1, 3), class => random_class(edit rng, "{class}"))
  var logbook = Logbook { classes, limit: rng.between(1, 4) }
  var planner = Planner(classes, logbook.limit) catch :gaps_exceed_limit(_)
      | :gaps_collide
      | :gaps_too_tight {
    return
  }

  var visits = List<Visit>()
  for _ in 0..20 {
    for item in logbook.items() {
      is_listed = visits.any(visit => visit.item.name == item.name)
      if not rng.chance(if is_listed { 0.8 } else { 0.05 }) { continue }
      finding = Finding.all[rng.below(3)]
      planner.report(item.name, finding)
      logbook.missed.swap_remove(item.name)
      logbook.reports.push(Report { round: logbook.round, name: item.name, finding })
    }

    visits = logbook.follow(edit planner, if rng.chance(0.1) { rng.between(2, 150) } else { 1 })
  }
}
