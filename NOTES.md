# Notes

## Open questions
- Should an added gap be refused if it leaves requests no room just now? I asked that a request get its turn wherever setup would accept one more gap of 30. After a change in the middle of a run, the planner may find no way to a timetable with that room that's sure to keep every gap. Rule 3 wins, so the change stands and the request waits, in rare cases for ever.

## Rules that must always hold
1. A round never lists more items than my visit limit.
2. A round never lists an item twice.
3. Whatever I change, if I make the visits that are listed, no item in service loses its gap, except as rule 8 allows. An item at its gap comes first in the list.
4. Gaps that my limit can't meet are refused at setup or when their item is added, and not discovered later.
5. Only a visit that I report counts as an observation. Only a report teaches a class's learned rates, and one that ends a request doesn't.
6. The visits that no gap needs and no request takes go to the items in service with the highest break-even price, and that price is the Whittle index.
7. Whatever was missed, an item in service that has waited for exactly its gap is left out only if the whole list is of such items.
8. No more gaps are ever broken than the number of listed visits that I've missed. A gap counts as broken once, when its last round passes with its item in service and no report. An item that came due while aside, and comes back before it's overdue, counts as one missed visit.
9. An item that's aside or retired is never listed.
10. No change to the fleet is an observation. None alters a class's rates, or another item's wait or chance. A refused change changes nothing.
11. A request is never forgotten. Only a report of its item, or retiring that item, ends it.
12. A request is no observation. It alters no rate, wait, chance or price.
13. A planner that's given no requests answers just as it would if they didn't exist, except that the room that's left for them may change which items go early.
14. A request takes only a visit that would have gone by price. No item is listed as requested while an item in service that's overdue, at its gap or due an early visit is left out.

## Other rules
- Each class says whether a visit repairs its items or only uses them.
- Gaps that are too tight to decide are refused, even if they could be met. The error says whether they're impossible or undecided.
- An item's first visit teaches nothing about its class.
- A machine that's left bad is expected to be mended at its next visit. It's priced no lower than one of its class that was left good, unless the pricing rates add up to more than 1, when it's likely to come good by itself.
- Prices give each class the benefit of the doubt. The learned rates, and each item's chance of being good, don't.
- An item's first gap is counted from setup, or from the round in which it's added. A report before the first round says how an item starts.
- An item that has never been visited is taken to be good as often as its class is in the long run.
- A list is filled to the limit even if its prices are 0. A tie in price goes to the longer wait, and then to the item that was given first. An added item counts as given last.
- An item goes early for its gap only if the last 64 rounds before its gap runs out have no visit to spare.
- An overdue item never takes a visit from an item at its gap, or from one that has come due for an early visit and hasn't yet been listed for it. README.md gives the whole order.
- Being listed for its price doesn't count as an item's being listed for its gap, so missing that visit doesn't cost it its place.
- An item that can't be reached keeps its price, so it may be listed in every round until it's reported.
- Prices are for the average earnings of a round in the long run, with no discount for later rounds.
- A class with no guess starts at one change in the time that it takes to visit every item that was given at setup, or in 10 rounds if that's longer.
- The slowing of that guess counts only rounds that begin with one of the class's items in service. The count takes effect when it reaches twice the guess's length, and each time that it doubles again. It never makes the guess faster.
- No rate is ever exactly 0 or 1, so a report can overturn any guess.
- Class names are unique, and item names are unique across all classes. The visit limit, each gap and each term aside are at least 1, a worth is from 0 to 1e299, guessed rates are from 0 to 1, and a guess's weight is finite and above 0.
- A change may come between a round's list and its reports. A listed item that's then set aside can still be reported, and one that's retired can't.
- An added gap needs room for every other gap that can still be kept, including those of items that are aside or whose early visit was missed. One that takes over the room of an item retired in the same round needs only that.
- A term so long that its last round has no number is the same as giving none.
- A request that's made after its item's report, in the same round, stands until the next one. A refused report doesn't end a request.
- A request for an item that's aside keeps its place in the order, and doesn't hold up newer ones.
- The room that's left for requests never causes a gap to be refused.
- If the gaps leave no room for requests, it's next looked for once the fleet has changed, and 30 rounds have passed.
- After many changes the timetable is made afresh. If the waits don't allow that, its rarest spare turns are given up until it next is, so an item may go early, or a gap be refused, for want of them.
