# Notes

## Open questions
- **What does a visit do?** The spec names machines, which a visit repairs, and channels, which a visit only uses. The two rank in opposite directions, so each class says which kind it is.
- **What about gaps that are too tight to decide?** No fast method is known that settles every set of gaps. Setup accepts only those that it has a timetable for, so it may refuse a very tight set that could be met. The error says whether the gaps are impossible or undecided.
- **What comes first after a missed visit?** An item whose listed visit was never reported goes ahead of every priced visit until it is. But it doesn't take a visit that another item's gap depends on, or one unreachable item could break every gap.
- **Which rates is a visit priced at?** At the likeliest rates, a class that's underrated early gets no more visits, and so is never corrected. In simulation that left machines down for more than twice as long as taking them in turn did. So the Whittle index is worked out at rates that give each class the benefit of the doubt. The learned rates, and each item's chance of being good, don't get that benefit.

## Rules that must always hold
1. A round never lists more items than my visit limit.
2. A round never lists an item twice.
3. If I make the visits that are listed, no item waits longer than its maximum gap. An item at its gap comes first in the list.
4. Gaps that my limit can't meet are refused at setup, and not discovered later.
5. Only a visit that I report counts as an observation. Listing an item, or passing it over, teaches nothing.
6. The visits that no gap needs go to the items with the highest break-even price, and that price is the Whittle index.
