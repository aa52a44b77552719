// Keeps the timetable fit for the fleet as that changes.
part of attention

// Items join and leave the diary only by this type's methods, which keep the timetable tidy and
// have room for requests looked for again. Each is given the items as they stand before the call.
type Schedule { diary: Diary, room_search: room.Search = room.Search() }

// Books one more item, unless its gap can't be kept at no cost to the others.
fn Schedule.add(edit self, gap: Gap?, items: [ItemState], limit: Int) fails ChangeError {
  if gap is some(rounds) {
    if not @diary.add(rounds, deadlines_of(items)) {
      replanned = replanning.replanned(@demand(items, limit).with_added(gap)) catch refusal {
        fail change_error_for(refusal)
      }

      @diary = replanned else fail :no_room_now
    }
  } else {
    @diary.add_without_gap()
  }

  if @diary.is_cluttered() { @tidy(@demand(items, limit).with_added(gap)) }
  @room_search.reopen()
}

fn Schedule.remove(edit self, position: Int, items: [ItemState], limit: Int) {
  // Tidying comes first, so that this item's seat is still there for a replacement.
  if @diary.is_cluttered() { @tidy(@demand(items, limit)) }
  @diary.remove(position)
  @room_search.reopen()
}

// Keeps what changes leave behind from slowing the rounds down.
fn Schedule.tidy(edit self, demand: Demand) {
  claim demand.is_met_by(@diary) or keeps_bookings(@diary, old @diary, demand.limit)

  @diary = (replanning.replanned(demand) catch _ { none }) else {
    @diary.forget_rarest_vacancies()
    return
  }
}

// Takes up a timetable that leaves room for requests, if this one doesn't and the waits allow it.
// They always do before the first round. It doesn't look at the requests, so that they have no say
// in who is listed for a gap.
fn Schedule.make_room(edit self, items: [ItemState], limit: Int) {
  proved require keeps_gaps(@diary, items, limit)

  claim keeps_gaps(@diary, items, limit) and @diary.today == old @diary.today

  if not @room_search.is_due(@diary.today) { return }
  @diary.release_held_seats()
  if not room.is_left_by(@diary.timetable) {
    replanned = replanning.replanned_with_room(@demand(items, limit)) catch _ {
      @room_search.give_up(@diary.today)
      return
    }

    // If the waits don't allow it yet, the search stays open for the next round.
    @diary = replanned else return
  }

  @room_search.finish()
}

fn Schedule.demand(self, items: [ItemState], limit: Int) -> Demand {
  gaps = items.map(item => item.gap)
  Demand { today: @diary.today, limit, gaps, deadlines: deadlines_of(items) }
}

fn deadlines_of(items: [ItemState]) -> List<Int?> { items.map(item => item.deadline()) }

fn change_error_for(refusal: Refusal) -> ChangeError {
  match refusal {
    :gaps_exceed_limit(needed) => :gaps_exceed_limit(needed)
    :gaps_collide => :gaps_collide
    :gaps_too_tight => :gaps_too_tight
  }
}
