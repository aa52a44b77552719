# Reviews

## 2027-01-08, at 7cac281
Unless a case says otherwise, it has one repair class with no guess, the limit is 1, the items are given in the order named, and every listed visit is reported good.

### Bug: a request is never served, though the gaps need only 60% of the visits
- **Input.** Item i0 has a gap of 7, i1 to i6 have gaps of 13, and x has none. After round 100's report, request x. No visit is missed, and the fleet isn't changed.
- **The right answer.** x is listed in round 101, or soon after. TICKET.md wants it on the next list, and README.md and NOTES.md let it wait for ever only behind "gaps that need every visit". These need 1/7 + 6/13, or 0.60 of them. There is room: when I visited x in round 101 in place of the listed item, no gap was broken in the next 1,000 rounds. And with the *tighter* gaps of 6 and 12, the planner itself lists x in round 101.
- **What it did.** x wasn't listed in the next 100,000 rounds, and its request still stood. Six lists in every seven were an `:ahead_of_gap` visit to an item that had waited 7 of its 13 rounds.
- **Also seen,** for 10,000 rounds each, with gaps of 3, 5 and 5 (73% of the visits), with one of 7 and six of 10 (74%), and at a limit of 4 with 22 of 7 and six of 13 (90%). It's uncommon: in 1,200 random fleets whose gaps needed 40% to 80%, the longest wait was 17 rounds.

### For the owner to decide
README.md or NOTES.md allows each of these, but each could hurt.
1. **A request can break a gap that would have been kept.** At worth 0, a, b and c have gaps of 2, 4 and 8, and x has none. Round 1 lists b early, and that visit is missed. Left alone, round 3 lists b again, and its gap is kept. If x is requested in round 1, it takes round 3, and b is overdue in round 5. The same happens with no visit missed, if b is set aside for just round 1. Rule 8 allows it. Should a request take that second chance?
2. **One request for an unreachable item can shut out an overdue item, and every newer request.** At worth 0, a has a gap of 5, and b and c have none. Request b before round 1 and never report it, miss a in round 5, and request c. The next 1,000 lists are all b. With no requests, a is listed in round 6. NOTES.md speaks of "enough requests in every round", but it takes only as many as the limit, made once. Setting b aside is the way out.
3. **A guess that's far too fast can cost a class every visit, however light it is.** Three machines had a guess of 0.9 for both rates, at weight 1, beside 20 whose decay of 0.02 and recovery of 0 were given at weight 1e9. The three got no visit in 5,000 rounds.
4. **Gaps that can be met may be refused.** Of 300 sets that I built from working timetables, 7 were refused as too tight, and each of those needed over 94% of the visits. One is 4, 4, 12, 12, 18, 18, 18, 30, 30, 30, 31, 60 and 60.

NOTES.md also says that a machine that's left bad gets its class's highest price. That isn't so if the two rates add up to more than 1. With a decay of 0.7 and a recovery of 0.6, it's priced at 0.40 in the next round, and one left good at 0.54. Those follow the Whittle index, so it's the note that's wrong.

### Tried, with nothing found
- About 8,400 random runs of 150 rounds, with requests, changes, missed visits and reports off the list, and with the extremes of every setting. None panicked, lost a request, listed requests out of order or gave a price or a chance out of range. No gap was broken in a run with nothing missed or aside.
- 48 prices against a separate value iteration, for both purposes, and for steady and flipping classes.
- Learning from reports that were drawn from ten known pairs of rates. Where the reports could tell a rate, it was close.
- Names with braces or accents, and names that differ only in case.
- 1,000 retirements or additions among 100,000 items with gaps, 20,000 classes, and a million standing requests. The slowest run took about 5 s.

### What README.md calls proved
I read each sentence against its claims, and corrected those that said more:
- "The gaps that it accepts never need more visits than the limit … whatever you report or leave out" is proved only of the timetable. After a missed visit, more items can be at their gaps than a list holds.
- "Items at or past their gaps come first" is proved of a visit's reason. An overdue item that's listed as `:requested` comes after the early visits.
- An item that's due its first early visit is protected only if it came due while in service.
- Nothing proves that a request is ever served, or that an early visit that delays it was needed.
- "A request waits rather than break a gap" holds only up to rule 8's limit, as the first question above shows.
