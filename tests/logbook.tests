// Compares the planner with a logbook, which only notes what happened, and works out all that it
// says from that. It shares the planner's formulas and its diary, which have their own tests in
// model/ and gaps/. So this checks what the planner feeds them, and what it does with their
// answers.
import attention { Class, ClassStatus, Finding, Guess, Item, ItemStatus, Planner, Rates, Visit }
import random
import ./fleets
import /gaps/diary { Diary }
import /gaps/packing
import /gaps/pooling
import /gaps/reseating
import /gaps/room
import /gaps/search
import /gaps/timetable { Gap, Timetable }
import /model/drift { Sighting }
import /model/learning { Evidence, Slowing }
import /model/whittle

data Report { round: Int, name: Text, class: Text, finding: Finding, ends_request: Bool }
data Member { name: Text, max_gap: Int?, class: Int, added_in: Int = 0, term: Term? = none }

// An item's latest setting aside, and the number of lists that it was to be left off.
data Term { given_in: Int, lists: Int? }

fn Member.service(self, round: Int) -> attention.Service {
  term = @term else return :in_service
  lists = term.lists else return :aside
  if round - term.given_in <= lists { :aside_until(term.given_in + lists + 1) } else { :in_service }
}

data Logbook {
  classes: List<Class>,
  limit: Int,
  members: List<Member>,
  diary: Diary,
  round: Int = 0,
  reports: List<Report> = [],
  // The items that have come due, and haven't been reported since.
  due: Set<Text> = Set(),
  // The items that were listed for their gaps or came due while aside, and haven't been reported
  // since.
  offered: Set<Text> = Set(),
  // The items whose requests stand, oldest first.
  requests: List<Text> = [],
  // For each round, the classes that had an item in service.
  classes_in_service: List<Set<Text>> = [],
  // Whether room for requests has yet to be found, or given up on, since the fleet last changed.
  seeks_room: Bool = true,
  gave_up_in: Int? = none,
}

// The timetable that setup would find.
fn timetable_for(members: [Member], limit: Int) -> Timetable? {
  gaps = members.map(member => Gap.of(try member.max_gap))
  if packing.pack(gaps, limit) is some(packed) { return packed }
  if timetable.visits_needed(gaps) > F64(limit) + 1e-6 { return none }
  match search.search(gaps, limit) {
    :found(found) => found
    :impossible => none
    :undecided => pooling.pool(gaps, limit)
  }
}

fn Logbook.new(classes: [Class], limit: Int) -> Logbook {
  var members = List<Member>()
  for class, given in classes {
    for item in given.items {
      members.push(Member { name: item.name, max_gap: item.max_gap, class })
    }
  }

  diary = Diary(timetable_for(members, limit) else panic("setup accepted these gaps"))
  Logbook { classes, limit, members, diary }
}

fn sighting_in(reports: [Report], name: Str, round: Int) -> Sighting? {
  last = try reports.last_where(report => report.name == name)
  Sighting { left: if last.finding is :left_bad { :bad } else { :good }, age: round - last.round }
}

fn Logbook.tour(self) -> F64 {
  max((F64(@classes.sum(given => given.items.size)) / F64(@limit)).ceil(), 10.0)
}

fn Logbook.slowing(self, class: Class) -> Slowing? {
  if class.guess is not none { return none }
  tours = F64(@classes_in_service.count(names => names.has(class.name))) / @tour()
  Slowing { guessed_rounds: @tour(), rounds_run: @tour() * 2.0.pow(max(tours, 1.0).log2().floor()) }
}

fn Logbook.class_status(self, class: Class) -> ClassStatus {
  tour = @tour()
  guess = class.guess
    else Guess { rates: Rates { decay: 1.0 / tour, recovery: 1.0 / tour }, weight: tour }

  own = @reports.filter(report => report.class == class.name)
  var evidence = Evidence(guess.rates, guess.weight)
  for at, report in own {
    if report.ends_request { continue }
    previous = sighting_in(own[..at], report.name, report.round) else continue
    evidence.add(previous, if report.finding is :good { :good } else { :bad })
  }

  ClassStatus {
    rates: evidence.likeliest_rates(),
    pricing_rates: evidence.rates_leaning(
      if class.purpose is :repair { :bad } else { :good },
      @slowing(class),
    ),
    reports: own.size,
  }
}

// The line that each item would have in this round's list.
fn Logbook.lines(self, learned: Map<Text, ClassStatus>) -> List<Visit> {
  @members.map(item => {
    class = @classes[item.class]
    sighting = sighting_in(@reports, item.name, @round)
    waited = sighting?.age else (@round - item.added_in)
    gap = item.max_gap else Int.max_value()
    chance_good = drift.chance_good(learned[class.name].rates, sighting)
    Visit {
      item: ItemStatus {
        name: item.name,
        class: class.name,
        chance_good,
        waited,
        service: item.service(@round),
        is_requested: @requests.has(item.name),
      },
      reason: if waited > gap {
        :overdue
      } else if waited == gap {
        :at_max_gap
      } else if @due.has(item.name) {
        :ahead_of_gap
      } else {
        :high_price
      },
      price: class.worth
        * whittle.index(class.purpose, learned[class.name].pricing_rates, sighting),
    }
  })
}

fn Logbook.deadlines(self, members: [Member]) -> List<Int?> {
  members.map(member => {
    last = @reports.last_where(report => report.name == member.name)
    (last?.round else member.added_in) + try member.max_gap
  })
}

// Moves on one round, and says of each item whether it has just come due.
fn Logbook.advance(edit self) -> List<Bool> {
  if @seeks_room and @round >= (@gave_up_in else -30) + 30 { @seek_room() }
  @round += 1
  in_service = @members.filter(member => member.service(@round) == :in_service)
  @classes_in_service.push(Set.of(in_service.map(member => @classes[member.class].name)))
  has_turn = @diary.advance(@deadlines(@members))
  for at, member in @members {
    if has_turn[at] and not @due.has(member.name) {
      @due.add(member.name)
      if member.service(@round) != :in_service { @offered.add(member.name) }
    }
  }

  has_turn
}

fn Logbook.seek_room(edit self) {
  @seeks_room = false
  @diary.release_held_seats()
  if @diary.timetable.spare_per_round() >= 1.0 / 30.0 - 1e-9 { return }
  stand_in = Member { name: "stand-in", max_gap: 30, class: 0 }
  fresh = timetable_for(@members + [stand_in], @limit) else {
    @gave_up_in = @round
    return
  }

  deadlines = @deadlines(@members)
  aligned = reseating.aligned(fresh, @round, deadlines, @limit)
  roomy = reseating.reseated(room.without_stand_in(aligned), @round, deadlines)
  if Diary.resume(roomy, @round, deadlines) is some(diary) {
    @diary = diary
  } else {
    @seeks_room = true
  }
}

fn Logbook.replanned(self, members: [Member]) -> Diary? {
  deadlines = @deadlines(members)
  fresh = reseating.reseated(try timetable_for(members, @limit), @round, deadlines)
  Diary.resume(fresh, @round, deadlines)
}

fn Logbook.tidy(edit self) {
  if not @diary.is_cluttered() { return }
  if @replanned(@members) is some(diary) {
    @diary = diary
  } else {
    @diary.forget_rarest_vacancies()
  }
}

// Returns whether there was room.
fn Logbook.add(edit self, member: Member) -> Bool {
  if member.max_gap is some(gap) {
    if not @diary.add(gap, @deadlines(@members)) {
      @diary = @replanned(@members + [member]) else return false
    }
  } else {
    @diary.add_without_gap()
  }

  @members.push(member)
  @seeks_room = true
  @tidy()
  true
}

fn Logbook.retire(edit self, at: Int) {
  @tidy()
  @seeks_room = true
  @diary.remove(at)
  name = @members.remove(at).name
  @due.swap_remove(name)
  @offered.swap_remove(name)
  @requests.retain(other => other != name)

  // Its reports still count for its class, but not for the next item of that name.
  former = "{name}, retired after {@reports.size} reports"
  for edit report in @reports {
    if report.name == name { report.name = former }
  }
}

// Makes the same random change here and in the planner.
fn Logbook.change(edit self, edit planner: Planner, edit rng: random.Rng) {
  name = "new {rng.below(3)}"
  if not @members.any(member => member.name == name) and rng.chance(0.5) {
    max_gap = if rng.chance(0.7) { some(rng.between(2, 16)) } else { none }
    class = rng.below(@classes.size)
    if @add(Member { name, max_gap, class, added_in: @round }) {
      planner.add(Item { name, max_gap }, @classes[class].name)
    } else {
      expect planner.add(Item { name, max_gap }, @classes[class].name) fails _
    }
  } else if not @members.is_empty() {
    at = rng.below(@members.size)
    match rng.below(4) {
      0 => {
        planner.retire(@members[at].name)
        @retire(at)
      }
      1 => {
        planner.bring_back(@members[at].name)
        @members[at].term = none
      }
      else => {
        lists = if rng.chance(0.8) { some(rng.between(1, 4)) } else { none }
        planner.set_aside(@members[at].name, lists)
        @members[at].term = Term { given_in: @round, lists }
      }
    }
  }
}

// Makes the same random request here and in the planner.
fn Logbook.request(edit self, edit planner: Planner, edit rng: random.Rng) {
  member = rng.choice(@members) else return
  planner.request(member.name)
  @requests.push_unique(member.name)
}

// Plans some rounds with no reports between them, and returns the last one's list.
fn Logbook.follow(edit self, edit planner: Planner, rounds: Int) -> List<Visit> {
  var learned = Map.of(@classes, class => (class.name, @class_status(class)))
  expect planner.class_statuses() == learned

  var visits = List<Visit>()
  for _ in 0..rounds {
    visits = planner.next_round()
    slowings = @classes.map(class => @slowing(class))
    has_turn = @advance()
    for at, class in @classes {
      if @slowing(class) == slowings[at] { continue }
      learned[class.name].pricing_rates = @class_status(class).pricing_rates
    }

    lines = @lines(learned)
    expect planner.round() == @round and planner.class_statuses() == learned
    expect planner.item_statuses() == Map.of(lines, line => (line.item.name, line.item))
    expect visits.size == min(@limit, lines.count(line => line.item.service == :in_service))
    expect visits == @best_of(lines, has_turn)
    for visit in visits {
      if is_for_gap(visit) { @offered.add(visit.item.name) }
    }
  }

  visits
}

fn is_for_gap(line: Visit) -> Bool { line.reason is :overdue | :at_max_gap | :ahead_of_gap }

// Picks the lines that get a visit, and then puts them in the order of the list.
fn Logbook.best_of(self, lines: [Visit], has_turn: [Bool]) -> List<Visit> {
  in_service =
    List.filled_by(lines.size, at => at).filter(at => lines[at].item.service == :in_service)
  by_need = in_service.sorted_by(at => {
    line = lines[at]
    rounds_left = (@members[at].max_gap else Int.max_value()) - line.item.waited
    was_offered = @offered.has(line.item.name)
    group = if rounds_left == 0 {
      (1, Int(was_offered))
    } else if rounds_left > 0 and @due.has(line.item.name) and not was_offered {
      (2, rounds_left)
    } else if rounds_left < 0 {
      (3, Int(not has_turn[at]))
    } else if was_offered {
      (4, 0)
    } else {
      (5, 0)
    }

    (group, -line.price, -line.item.waited)
  })

  var chosen = copy by_need.first_items(@limit), granted = List<Visit>()
  for name in @requests {
    at = in_service.first_where(at => lines[at].item.name == name) else continue
    if is_for_gap(lines[at]) { continue }
    place =
      chosen.find(at) else chosen.find_last_where(other => not is_for_gap(lines[other])) else break
    chosen.remove(place)
    granted.push(Visit { ..lines[at], reason: :requested })
  }

  others = chosen.sorted()
    .map(at => lines[at])
    .sorted_by(line => (fleets.group_in_list(line.reason), -line.price, -line.item.waited))
  others.filter(is_for_gap) + granted + others.filter(line => not is_for_gap(line))
}

fn random_class(edit rng: random.Rng, name: Str) -> Class {
  rates = Rates { decay: rng.float().powi(3), recovery: rng.float().powi(3) }
  Class {
    name,
    purpose: if rng.chance(0.5) { :repair } else { :use },
    worth: F64(rng.below(4)),
    guess: if rng.chance(0.5) { Guess { rates, weight: 10.0.powi(rng.below(4)) } } else { none },
    items: List.filled_by(rng.below(9), i => Item {
      name: "{name}.{i}",
      max_gap: if rng.chance(0.3) { rng.between(2, 40) } else { none },
    }),
  }
}

test "all that the planner says follows from the reports" (seed: Int) {
  set_time_limit(120s)
  var rng = random.new(seed)
  classes = List.filled_by(rng.between(1, 3), class => random_class(edit rng, "{class}"))
  limit = rng.between(1, 4)
  expect_agreement(classes, limit, edit rng)
}

test "the right items are listed when the gaps need most of the visits" (seed: Int) {
  set_time_limit(120s)
  var rng = random.new(seed)
  limit = rng.between(1, 3)
  items = fleets.crowded(edit rng, limit)
  class = Class { ..random_class(edit rng, "crowded"), items }
  expect_agreement([class], limit, edit rng)
}

// The caretaker misses some visits, makes some of its own, and now and then stays away for long.
// In some of its runs it also changes the fleet, or makes requests, both before and after a round's
// reports.
fn expect_agreement(classes: [Class], limit: Int, edit rng: random.Rng) {
  var planner = Planner(classes, limit) catch :gaps_exceed_limit(_)
      | :gaps_collide
      | :gaps_too_tight {
    return
  }

  chance_of_change = each(0.0, 0.4)
  chance_of_request = each(0.0, 0.35)
  var logbook = Logbook(classes, limit)
  var visits = List<Visit>()
  for _ in 0..20 {
    while rng.chance(chance_of_change) { logbook.change(edit planner, edit rng) }
    while rng.chance(chance_of_request) { logbook.request(edit planner, edit rng) }
    for item in logbook.members {
      is_listed = visits.any(visit => visit.item.name == item.name)
      if not rng.chance(if is_listed { 0.8 } else { 0.05 }) { continue }
      finding = Finding.all[rng.below(3)]
      planner.report(item.name, finding)
      logbook.due.swap_remove(item.name)
      logbook.offered.swap_remove(item.name)
      logbook.reports.push(Report {
        round: logbook.round,
        name: item.name,
        class: classes[item.class].name,
        finding,
        ends_request: logbook.requests.has(item.name),
      })

      logbook.requests.retain(name => name != item.name)
    }

    while rng.chance(chance_of_change) { logbook.change(edit planner, edit rng) }
    while rng.chance(chance_of_request) { logbook.request(edit planner, edit rng) }
    visits = logbook.follow(edit planner, if rng.chance(0.1) { rng.between(2, 150) } else { 1 })
  }
}
