// Keeps the timetable fit for the fleet as that changes.
part of attention

// Keeps what changes leave behind from slowing the rounds down.
fn Planner.tidy(edit self) {
  claim @has_same_classes_and_round(old self)
    and @items == old @items
    and identical(@positions, old @positions)

  if not @diary.is_cluttered() { return }
  @diary = (replanning.replanned(@demand()) catch _ { none }) else {
    @diary.forget_rarest_vacancies()
    return
  }
}

// Takes up a timetable that leaves room for requests, if this one doesn't and the waits allow it.
// They always do before the first round. It doesn't look at the requests, so that they have no say
// in who is listed for a gap.
fn Planner.make_room(edit self) {
  claim @has_same_classes_and_round(old self)
    and @items == old @items
    and identical(@positions, old @positions)

  if @is_room_settled or @round() < @next_room_search { return }
  @diary.release_held_seats()
  if not room.is_left_by(@diary.timetable) {
    replanned = replanning.replanned_with_room(@demand()) catch _ {
      @is_room_settled = true
      @next_room_search = @round() + room.stand_in_gap
      return
    }

    @diary = replanned else return
  }

  @is_room_settled = true
}

fn Planner.demand(self) -> Demand {
  gaps = @items.map(item => item.gap)
  Demand { today: @diary.today, limit: @visit_limit, gaps, deadlines: deadlines_of(@items) }
}

fn deadlines_of(items: [ItemState]) -> List<Int?> { items.map(item => item.deadline()) }

fn change_error_for(refusal: Refusal) -> ChangeError {
  match refusal {
    :gaps_exceed_limit(needed) => :gaps_exceed_limit(needed)
    :gaps_collide => :gaps_collide
    :gaps_too_tight => :gaps_too_tight
  }
}
