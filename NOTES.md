# Notes

## Rules that must always hold
1. A round never lists more items than the visit limit, an item twice, or an item that's aside or retired.
2. Gaps that the limit can't meet are refused at setup or when their item is added, and not discovered later.
3. Gaps come first, whatever is changed or missed. An item in service that has waited for exactly its gap comes first in the list, and is left out only if the whole list is of such items. No more gaps are ever broken than listed visits are missed, so with no miss, none is. A gap counts as broken once, when its last round passes with its item in service and no report. An item that came due while aside, and comes back before it's overdue, counts as one missed visit.
4. A request takes only a visit that would have gone by price. No item is listed as requested while an item in service that's overdue, at its gap or due an early visit is left out.
5. The visits that no gap needs and no request takes go to the items in service with the highest break-even price, and that price is the Whittle index.
6. A request is never forgotten. Only a report of its item, or retiring that item, ends it.
7. Only a reported visit is an observation, and one that ends a request isn't. Nothing else teaches a class's learned rates. A request or a change to the fleet alters no rate, and no wait, chance or price of an item that stays in the fleet.
8. A refused change changes nothing.

## Other rules
**Names and numbers**
- Class names are unique, and item names are unique across all classes. The visit limit, each gap and each term aside are at least 1, a worth is from 0 to 1e299, guessed rates are from 0 to 1, and a guess's weight is finite and above 0.
- A gap above 2^60 counts as 2^60. A term so long that its last round has no number is the same as giving none.

**Rates and prices**
- Prices are for the average earnings of a round in the long run, with no discount for later rounds.
- Prices give each class the benefit of the doubt. The learned rates, and each item's chance of being good, don't.
- A class with no guess starts at one change in the time that it takes to visit every item that was given at setup, or in 10 rounds if that's longer.
- For pricing alone, that guess slows: after R rounds and n observations, it's one change in R / (n + 1) rounds, or in √R if that's longer, and never faster than it began. R counts only rounds that begin with one of the class's items in service. It takes effect when it reaches twice the guess's length, and each time that it doubles again. The user's own guess is never slowed.
- No rate is ever exactly 0 or 1, so a report can overturn any guess.
- An item that has never been visited is taken to be good as often as its class is in the long run. A report before the first round says how an item starts.
- A machine that's left bad is expected to be mended at its next visit. It's priced no lower than one of its class that was left good, unless the pricing rates add up to more than 1, when it's likely to come good by itself.

**Gaps**
- An item's first wait and first gap count from setup, or from the round in which it's added.
- An item comes due when no later visit is booked for it within its gap. That's early only if the last 64 rounds before its gap runs out have no visit to spare.
- An item that has come due counts as offered once it's listed, or if it came due while aside, until it's reported. Being listed for its price is no offer, so missing that visit doesn't cost it its place.
- A round's visits go to the items in service in the order below. Any other tie goes to the higher price, then the longer wait, and then the item that was given first. This settles who is on the list, and not the order within it.
  1. Items that have waited for exactly their gap, with those that haven't been offered first.
  2. Items that are due an early visit and haven't been offered, with the fewest rounds left first.
  3. Overdue items, with those whose turn it is in the timetable first.
  4. Items that are short of their gap, and have been offered.
  5. Requests, oldest first, and then the rest.

**Changes**
- A change or a request may come before the first round, or between a round's list and its reports, and applies from the next list. A listed item that's then retired can't be reported.
- An item that's aside keeps its room among the gaps, and its wait and its chance run on. A report of it counts as usual, and doesn't bring it back. A new term replaces any earlier one, and bringing back an item that's in service does nothing.
- A retired item's name and its room among the gaps can be used again.
- An added gap needs room for every other gap that can still be kept, including those of items that are aside or whose early visit was missed. One that takes over the room of an item retired in the same round needs only that.
- After many changes the timetable is made afresh. If the waits don't allow that, its rarest spare turns are given up until it next is, so an item may go early, or a gap be refused, for want of them.

**Requests**
- Asking again while a request stands changes nothing. A requested item that has come due for its gap ranks as it would with no request, and keeps that reason.
- A request that's made after its item's report, in the same round, stands until the next one. A refused report doesn't end a request.
- A request for an item that's aside keeps its place in the order, and doesn't hold up newer ones.
- A gap is never refused for leaving requests no room, whether it's given at setup or added.
- Room for requests is one spare visit in 30 rounds. It's left even if none is made, and that may change which items go early.
- If a timetable with room is found but the waits don't allow it, it's tried again in every round. If none is found, it's next looked for once the fleet has changed, and 30 rounds have passed.
