# Notes

## Open questions
- **What does a visit do?** The spec names machines, which a visit repairs, and channels, which a visit only uses. The two rank in opposite directions, so each class says which kind it is.
- **What about gaps that are too tight to decide?** No fast method is known that settles every set of gaps. Setup accepts only those that it has a timetable for, so it may refuse a tight set that could be met. The error says whether the gaps are impossible or undecided.
- **May an item at its gap take another item's early visit?** The spec says that items at their gap go first. But if an item's own early visit was missed, it's left out at its gap when the round is full of visits that other gaps depend on, even early ones. That way one item's missed visit never breaks another's gap. The alternative is to put it first regardless. In simulations with visits missed at random, that broke 3% to 5% fewer gaps in all. But with one unreachable item and no other misses, it broke 18 gaps of other items in 600 runs, where none is broken now.
- **Should an item's first visit teach about its class?** It doesn't, since it shows no change. So after 998 channels of a class were each found dead once, the next is still called 50% likely good, and all 1,000 are tried before a class that works. The alternative is to count it as a sample of the class's long run. That wastes one visit there, but misleads for a fleet that starts out new, whose uptime fell from 79% to 49% in simulation. A setting on the class could say which it is.
- **What about a machine that can't be mended?** In a `:repair` class, `:left_bad` is taken to mean that the next visit will mend it, so it gets its class's highest price. One such machine among ten took 997 of 1,000 visits. The alternatives are to learn how often repairs fail, or to add a call that sets an item aside.
- **Which rates is a visit priced at?** At the likeliest rates, a class that's underrated early gets no more visits, and so is never corrected. In simulation that could leave machines down for twice as long as taking them in turn did. So the Whittle index is worked out at rates that give each class the benefit of the doubt. The learned rates, and each item's chance of being good, don't get that benefit.

## Rules that must always hold
1. A round never lists more items than my visit limit.
2. A round never lists an item twice.
3. If I make the visits that are listed, no item waits longer than its maximum gap, and an item at its gap comes first in the list.
4. Gaps that my limit can't meet are refused at setup, and not discovered later.
5. Only a visit that I report counts as an observation. Listing an item, or passing it over, teaches nothing.
6. The visits that no gap needs go to the items with the highest break-even price, and that price is the Whittle index.

## Other rules
- An item's first gap is counted from setup. A report before the first round says how an item starts.
- An item that has never been visited is taken to be good as often as its class is in the long run.
- A list is filled to the limit even if its prices are 0. A tie in price goes to the longer wait, and then to the item that was given first.
- An item goes early for its gap only if the last 64 rounds before its gap runs out have no visit to spare.
- An item that was listed for its gap, even early, goes ahead of every priced visit until it's reported.
- Overdue items get the visits that are left after the items at their gaps, and those that have just come due for an early visit. Among them, one whose turn it is goes before one with a higher price.
- An item that can't be reached keeps its price, so it may be listed in every round until it's reported.
- Prices are for the average earnings of a round in the long run, with no discount for later rounds.
- A class with no guess starts at one change in the time that it takes to visit every item, or in 10 rounds if that's longer.
- No rate is ever exactly 0 or 1, so a report can overturn any guess.
- Class names are unique, and item names are unique across all classes. The visit limit and each gap are at least 1, a worth is from 0 to 1e299, guessed rates are from 0 to 1, and a guess's weight is finite and above 0.
