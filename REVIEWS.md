# Reviews

## 2027-01-08, at 7cac281
Unless a case says otherwise, it has one repair class with no guess, the limit is 1, the items are given in the order named, and every listed visit is reported good.

### Bug: a request is never served, though the gaps need only 60% of the visits
- **Input.** Item i0 has a gap of 7, i1 to i6 have gaps of 13, and x has none. After round 100's report, request x. No visit is missed, and the fleet isn't changed.
- **The right answer.** x is listed in round 101, or soon after. TICKET.md wants it on the next list, and README.md and NOTES.md let it wait for ever only behind "gaps that need every visit". These need 1/7 + 6/13, or 0.60 of them. There is room: when I visited x in round 101 in place of the listed item, no gap was broken in the next 1,000 rounds. And with the *tighter* gaps of 6 and 12, the planner itself lists x in round 101.
- **What it did.** x wasn't listed in the next 100,000 rounds, and its request still stood. Six lists in every seven were an `:ahead_of_gap` visit to an item that had waited 7 of its 13 rounds.
- **Also seen,** for 10,000 rounds each, with gaps of 3, 5 and 5 (73% of the visits), with one of 7 and six of 10 (74%), and at a limit of 4 with 22 of 7 and six of 13 (90%). It's uncommon: in 1,200 random fleets whose gaps needed 40% to 80%, the longest wait was 17 rounds.

### For the owner to decide
README.md or NOTES.md allows each of these, but each could hurt.
1. **A request can break a gap that would have been kept.** At worth 0, a, b and c have gaps of 2, 4 and 8, and x has none. Round 1 lists b early, and that visit is missed. Left alone, round 3 lists b again, and its gap is kept. If x is requested in round 1, it takes round 3, and b is overdue in round 5. The same happens with no visit missed, if b is set aside for just round 1. Rule 8 allows it. Should a request take that second chance?
2. **One request for an unreachable item can shut out an overdue item, and every newer request.** At worth 0, a has a gap of 5, and b and c have none. Request b before round 1 and never report it, miss a in round 5, and request c. The next 1,000 lists are all b. With no requests, a is listed in round 6. NOTES.md speaks of "enough requests in every round", but it takes only as many as the limit, made once. Setting b aside is the way out.
3. **A guess that's far too fast can cost a class every visit, however light it is.** Three machines had a guess of 0.9 for both rates, at weight 1, beside 20 whose decay of 0.02 and recovery of 0 were given at weight 1e9. The three got no visit in 5,000 rounds.
4. **Gaps that can be met may be refused.** Of 300 sets that I built from working timetables, 7 were refused as too tight, and each of those needed over 94% of the visits. One is 4, 4, 12, 12, 18, 18, 18, 30, 30, 30, 31, 60 and 60.

NOTES.md also says that a machine that's left bad gets its class's highest price. That isn't so if the two rates add up to more than 1. With a decay of 0.7 and a recovery of 0.6, it's priced at 0.40 in the next round, and one left good at 0.54. Those follow the Whittle index, so it's the note that's wrong.

### Tried, with nothing found
- About 8,400 random runs of 150 rounds, with requests, changes, missed visits and reports off the list, and with the extremes of every setting. None panicked, lost a request, listed requests out of order or gave a price or a chance out of range. No gap was broken in a run with nothing missed or aside.
- 48 prices against a separate value iteration, for both purposes, and for steady and flipping classes.
- Learning from reports that were drawn from ten known pairs of rates. Where the reports could tell a rate, it was close.
- Names with braces or accents, and names that differ only in case.
- 1,000 retirements or additions among 100,000 items with gaps, 20,000 classes, and a million standing requests. The slowest run took about 5 s.

### What README.md calls proved
I read each sentence against its claims, and corrected those that said more:
- "The gaps that it accepts never need more visits than the limit … whatever you report or leave out" is proved only of the timetable. After a missed visit, more items can be at their gaps than a list holds.
- "Items at or past their gaps come first" is proved of a visit's reason. An overdue item that's listed as `:requested` comes after the early visits.
- An item that's due its first early visit is protected only if it came due while in service.
- Nothing proves that a request is ever served, or that an early visit that delays it was needed.
- "A request waits rather than break a gap" holds only up to rule 8's limit, as the first question above shows.

## 2027-01-08, a second review, at de4af72
This looked where the first didn't: at what the planner learns from the visits that it chooses itself, and at fleets that keep changing. The first review's bug and questions still stand.

The first two bugs share a simulated plant with a limit of 4, two repair classes, and no gaps or guesses. Pumps and boilers all start good. After each round's visits, a pump fails with a chance of 0.05 and a boiler with 0.002, and neither mends itself. Every listed visit is made, and reported `:good` or `:repaired`. Each run has 20,000 rounds, and uptime is that of the last 10,000. Both bugs showed with all five seeds.

### Bug: a class that's worth less is written off before it's learned, and all its machines stay broken
- **Input.** 30 pumps of worth 5 and 30 boilers of worth 1, all given at setup.
- **The right answer.** The boilers are visited enough to learn that a repair lasts, and then go on being visited. Mending a broken one earns about 500, and the last visit on a list is priced at about 6. Given the true rates, the planner spends 8% of its visits on them, keeps them up 92% of the time, and earns 85% of what the plant could. Taking the machines in turn earns 76%. NOTES.md gives each class "the benefit of the doubt", which `pricing_rates` says is so that none stays "underrated for ever". README.md does say that an item with no gap may never be visited, but its advice against losing a whole class is to leave the guess out, as here.
- **What it did.** The boilers got 12 to 40 of the 80,000 visits, and none after round 495. Their uptime was 0%, while a boiler's status said 42% to 74% likely good. The plant earned 71%, which is less than with no planner.
- **Also seen.** At a worth of 6, two of the five runs never listed a boiler at all. At 2 or 3 it did well. A gap of 365 on each boiler got them 1,640 visits, but didn't correct the rates: the learned decay was 0.074, and their uptime 70%.

### Bug: adding many machines at once can cost a class every visit, and over half of the uptime
- **Input.** Both worths are 1. Set up with 20 pumps and 20 boilers. Before round 1, add 80 more of each, a pump and a boiler in turn.
- **The right answer.** An uptime near 70%, which is what the same 200 machines get when they're all given at setup. Taking them in turn gets 66%, and README.md puts the cost of learning at no more than 1.5 points below that. NOTES.md says that the default guess counts only the items given at setup, but nothing says that a class may never recover from it, and README.md's only reason for giving a fleet at setup is speed.
- **What it did.** Uptime was **29%**. The boilers got 100 visits, and none after round 50. Their uptime was 0%, while a boiler's status said 50% likely good.
- **Also seen** when both classes start empty. It didn't happen when the same machines were added one a round, or one in ten rounds.

### Bug: in a large, busy fleet with turnover, an addition takes over 20 times as long as README.md says
- **Input.** One repair class has 100,000 items, with gaps drawn evenly from 20 to 400, and a limit of about 935, so that they need 85% of the visits. In each of 100 rounds, report every listed visit good, add ten items with gaps drawn the same way, and then retire the ten oldest.
- **The right answer.** README.md gives "1 or 2 ms on average among 100,000 items", with a new timetable "now and then". So the 1,000 additions should take a second or two, as they do when the gaps need 50% or 70%.
- **What it did.** All were accepted, but they took 42 to 58 s with three seeds, and about half of them each took nearly as long as setup. The first 100 were fast. At 80% they took 13 s. Among a million items, those in rounds 31 to 40 averaged 290 ms, against README.md's 20.

### For the owner to decide
**A short gap can be refused in a quarter of the rounds, at under half of the visits.** The limit is 4, 55 machines of worth 0 have gaps of 30, and eight items of worth 1 have none. No visit is missed. One more gap of 7, which would bring the need to 49%, was tried on a copy in each round. It got `:no_room_now` in 264 of 1,000, starting with rounds 16 to 23. The ticket for changing the fleet asked for nine in ten to be accepted at that load, and README.md's 99% is an average over six lengths of gap. Should nine in ten hold for each length, and for a batch that all has one gap?

### Tried, with nothing found
- 400 simulated fleets with equal worths, all given at setup, half for repair and half for use. None earned as much as a point less than taking the items in turn.
- About 14,000 setups that mix a few short gaps with batches of longer ones, and need up to 80% of the visits. All were accepted. Setups of up to a million varied gaps that need over 99% were accepted or refused within 5 s.
- 160 runs of up to 1,500 rounds, with 280,000 additions and retirements in all, at loads up to the limit and gaps up to 2^62. None panicked or listed an overdue item.
- 4,640 fleets with one more gap that a fresh start could meet. Trying again in later rounds always got it in.
- Retiring up to 1,000 of 3,000 items in one round, and then adding them all again. None was refused.
- An empty fleet, and the largest Int as a limit, a gap and a term.
