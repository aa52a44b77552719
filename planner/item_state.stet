// What the planner keeps of an item, and the wait and the status that follow from it.
part of attention

type ItemState {
  name: Text,
  class: Int,
  gap: Gap?,
  added_in: Int = 0,
  last_visit: LastVisit? = none,
  standing: Standing = :on_schedule,
  service: Service = :in_service,
}

// How an item stands with its gap, during this wait.
type Standing =
  // It has no gap, or its visit can wait for a later round.
  | on_schedule
  | due
  // It has come due, and has been listed for that or was aside at the time.
  | offered

type LastVisit { round: Int, left: Condition }

table condition_found(finding: Finding) -> Condition {
  :good                  => :good
  :repaired or :left_bad => :bad
}

table condition_left(finding: Finding) -> Condition {
  :good or :repaired => :good
  :left_bad          => :bad
}

fn ItemState.wait_start(self) -> Int {
  claim result == @waiting_since()

  @last_visit?.round else @added_in
}

fn ItemState.waited(self, round: Int) -> Int { round - @wait_start() }

fn ItemState.deadline(self) -> Int? { @wait_start() + try @gap }

// An item that comes due while it's aside ranks as though that visit had been listed and missed.
fn ItemState.come_due(edit self) {
  if @standing is :on_schedule {
    @standing = if @service is :in_service { :due } else { :offered }
  }
}

fn ItemState.reason(self, round: Int) -> Reason {
  match @deadline() {
    some(deadline) if deadline < round => :overdue
    some(deadline) if deadline == round => :at_max_gap
    some(_) if @standing is not :on_schedule => :ahead_of_gap
    else => :high_price
  }
}

fn ItemState.sighting(self, round: Int) -> Sighting? {
  claim if @last_visit is some(last) {
    result is some(seen) and seen.left == last.left and last.round + seen.age == round
  } else {
    result is none
  }

  visit = try @last_visit
  Sighting { left: visit.left, age: round - visit.round }
}

fn ItemState.status(self, class: Str, rates: Rates, round: Int, is_requested: Bool) -> ItemStatus {
  chance_good = drift.chance_good(rates, @sighting(round))
  ItemStatus {
    name: @name,
    class,
    chance_good,
    waited: @waited(round),
    service: @service,
    is_requested,
  }
}
