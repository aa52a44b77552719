// Keeps the timetable fit for the fleet as that changes.
part of attention

// Keeps what changes leave behind from slowing the rounds down.
fn Planner.tidy(edit self) {
  claim @has_same_classes_and_round(old self)
    and @items == old @items
    and identical(@positions, old @positions)

  if not @diary.is_cluttered() { return }
  gaps = @items.map(item => item.gap)
  @diary = replanned(gaps, @items.map(item => item.deadline()), @round(), @visit_limit) catch _ {
    @diary.forget_rarest_vacancies()
    return
  }
}

// Takes up a timetable that leaves room for requests, if this one doesn't and the waits allow it.
// They always do before the first round. It doesn't look at the requests, so that they have no say
// in who is listed for a gap.
fn Planner.make_room(edit self) {
  claim @has_same_classes_and_round(old self)
    and @items == old @items
    and identical(@positions, old @positions)

  if @is_room_settled or @round() < @next_room_search { return }
  @diary.release_held_seats()
  if not room.is_left_by(@diary.timetable) {
    gaps = @items.map(item => item.gap) + [some(room.stand_in_gap)]
    fresh = seating.timetable_for(gaps, @visit_limit) catch _ {
      @is_room_settled = true
      @next_room_search = @round() + room.stand_in_gap
      return
    }

    deadlines = @items.map(item => item.deadline())
    aligned = reseating.aligned(fresh, @round(), deadlines, @visit_limit)
    roomy = reseating.reseated(room.without_stand_in(aligned), @round(), deadlines)
    @diary = Diary.resume(roomy, @round(), deadlines) else return
  }

  @is_room_settled = true
}

// A diary with a new timetable, which keeps every gap that can still be kept.
fn replanned(gaps: [Gap?], deadlines: [Int?], today: RoundNumber, limit: Int) -> Diary
    fails ChangeError {
  claim if fails {
    fails :gaps_exceed_limit(_) | :gaps_collide | :gaps_too_tight | :no_room_now
  }

  claim if succeeds {
    result.today == today
      and result.item_count == deadlines.size
      and result.timetable.fits(limit)
      and result.has_room_for(deadlines)
      and every item, gap in gaps {
        if gap is some(rounds) { result.timetable.keeps_gap(item, rounds) }
      }
  }

  fresh = seating.timetable_for(gaps, limit) catch refusal { fail change_error_for(refusal) }
  Diary.resume(reseating.reseated(fresh, today, deadlines), today, deadlines) else fail :no_room_now
}

fn change_error_for(refusal: Refusal) -> ChangeError {
  match refusal {
    :gaps_exceed_limit(needed) => :gaps_exceed_limit(needed)
    :gaps_collide => :gaps_collide
    :gaps_too_tight => :gaps_too_tight
  }
}
