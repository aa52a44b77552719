# attention

A Stet package for a caretaker program that can visit only a few of its machines, channels or accounts in each round, while the rest drift between good and bad unseen. It learns how each class of item decays and recovers, tracks the chance that each item is good, and lists each round's visits with their reasons.

Items are ranked by their Whittle index, which is the price at which visiting one now breaks even with waiting.

## Start here
Add it with `stet add DIR you/attention`, where DIR is this folder.

```stet
import you/attention { Class, Finding, Item, Planner }

// Make the real visit here.
fn inspect(name: Str) -> Finding { if name == "north" { :repaired } else { :good } }

fn main() {
  pumps = Class {
    name: "pumps",
    purpose: :repair,
    items: [Item { name: "north" }, Item { name: "south" }, Item { name: "well", max_gap: 2 }],
  }

  var planner = Planner([pumps], 1)  // One visit a round.
  for _ in 0..4 {
    for visit in planner.next_round() {
      Console.print("{visit}")
      planner.report(visit.item.name, inspect(visit.item.name))
    }
  }
}
```
```text
north: high price (price 3.79, 50% likely good, waited 1 round)
well: at its maximum gap (price 3.79, 50% likely good, waited 2 rounds)
south: high price (price 3.79, 50% likely good, waited 3 rounds)
well: at its maximum gap (price 0.38, 82% likely good, waited 2 rounds)
```

demo/main.stet looks after 24 simulated machines, and compares the result with taking them in turn. To run it: `stet build demo/main.stet -o tmp/demo && tmp/demo`.

## Calls
| Call | What it does |
|-|-|
| `Planner(classes, visit_limit)` | Sets up, or fails with a `SetupError`. |
| `next_round()` | Moves on one round, and returns its visits, most urgent first. Call it once in every round. |
| `report(name, finding)` | Records a visit in this round, listed or not, as `:good`, `:repaired` or `:left_bad`. If you couldn't make a visit, report nothing. |
| `request(name)` | Asks for a visit to an item, whatever its price. |
| `set_aside(name, rounds)` | Leaves an item off the next so many lists, or with no number, until you bring it back. This replaces any earlier term. |
| `bring_back(name)` | Puts an item back in service, if it was aside. |
| `retire(name)` | Drops an item for good. Its name and its room among the gaps can be used again. |
| `add(item, class)` | Adds an item to the class of that name. |
| `class_statuses()` | Returns each class's learned rates, and those that it's priced at. |
| `item_statuses()` | Returns each item's chance of being good, how long it has waited, whether it `is_requested`, and its `service`, which is `:in_service`, `:aside_until(round)` if it's back in that round, or `:aside`. |
| `round()` | Returns the current round's number. |

| Setting | What it means |
|-|-|
| A class's `purpose` | With `:repair`, an item earns while it's good, and a visit mends it, as with a machine. With `:use`, a visit earns if the item is good, and doesn't change it, as with a channel. |
| A class's `worth` | What one good round or one good use earns. It scales the price, and is 1 unless you set it. |
| A class's `guess` | Where the learning starts, as in `Guess { rates: Rates { decay: 0.01, recovery: 0.0 }, weight: 500.0 }`. The weight is the rounds of watching that it counts as. It's optional. |
| An item's `max_gap` | The most rounds from one visit to the next. It's optional, but an item without one may never be visited. |

| A visit's `reason` | Why it's listed |
|-|-|
| `:overdue` | It's past its gap, because a listed visit, to it or to another item, wasn't reported, or because one of them came due while aside. |
| `:at_max_gap` | It has waited for exactly its gap. |
| `:ahead_of_gap` | No later round is sure to have room for it in time. |
| `:requested` | You asked for it, and no gap needs this visit. |
| `:high_price` | No gap needs this visit, no request takes it, and the item has one of the highest prices. |

## Asking for a visit
You can request an item in any round, or before the first. Say that south sounds wrong, and then north does. Put this before the loop above:

```stet
planner.request("south")
planner.request("north")
```
```text
south: requested (price 3.79, 50% likely good, waited 1 round)
well: at its maximum gap (price 3.79, 50% likely good, waited 2 rounds)
north: requested (price 3.79, 50% likely good, waited 3 rounds)
well: at its maximum gap (price 0.38, 82% likely good, waited 2 rounds)
```

The list doesn't grow, so a request takes the place of the last priced visit. Requests are served in the order that you made them, and are listed after the visits for gaps and before those for prices. A requested item that has come due for its gap ranks just as it would with no request, and keeps that reason.

**Gaps come first, so a request takes only a visit that would have gone by price.** It waits, as north's does above, for items that are overdue, at their gaps or due an early visit. That includes those whose early visit was missed, or that came due while aside. It also waits while its item is aside.

**Wherever setup would accept your gaps beside one more of 30, a request gets its turn** if no visit is missed. The planner leaves that room whether or not you make requests. A request can still wait for ever in these cases:
- Setup would refuse that extra gap, as it does beside gaps of 2 and 3 with one visit a round.
- Visits keep being missed, as when an overdue item can't be reached, or the requested item stays aside.
- The fleet changed after round 1 began, and the waits never allow a timetable with room to be taken up. The planner tries in every round, but won't break a gap for it. In 8,600 trials with added gaps, a request still waited after 500 rounds in four, whose gaps all needed over 90% of the visits.

**A request for an item that you can't reach can hold up newer ones,** since it keeps its place in the order. Set the item aside to let them through.

A request stands until its item's next report, or until you retire the item. So if you miss the visit, it's listed again. Asking again meanwhile changes nothing, and an unknown name fails with the `ChangeError` `:unknown_item`.

**A report that ends a request teaches nothing about its class's rates,** whatever it finds, and whether or why the item was listed. You may have asked because the item had just failed, so it's no fair sample. Otherwise it counts as usual. A class that's visited only by request is never learned.

## Changing the fleet
You can change it in any round, or before the first, and each change applies from the next list. Say that north is waiting for parts, and the well's pump is replaced. Put this before the first example's loop:

```stet
planner.report("north", :left_bad)
planner.set_aside("north", 2)  // The parts take two rounds.

planner.retire("well")
planner.add(Item { name: "new well", max_gap: 2 }, "pumps")
```
```text
south: high price (price 3.79, 50% likely good, waited 1 round)
new well: at its maximum gap (price 3.79, 50% likely good, waited 2 rounds)
north: high price (price 4.49, 24% likely good, waited 3 rounds)
new well: at its maximum gap (price 0.38, 81% likely good, waited 2 rounds)
```

**While an item is aside,** its wait, its gap and its chance of being good all run on, and it keeps its room among the gaps. A report of it counts as usual, and doesn't bring it back. If it comes due for its gap meanwhile, it ranks as though that visit had been listed and missed, until it's reported. If it's then back before it's overdue, that can cost one gap, as a missed visit can.

**An added item** starts as never visited, even under a retired name. Its wait and its first gap count from the current round, and in ties it counts as given last. One with no gap always fits. So does one that's added straight after you retire an item with a gap, if its own is no shorter.

A change that's refused fails with a `ChangeError`, and changes nothing.

| Error | What it means |
|-|-|
| `:unknown_item`, `:unknown_class`, `:name_in_use`, `:gap_below_one`, `:term_below_one` | A name or a number is wrong. |
| `:gaps_exceed_limit`, `:gaps_collide` | The new gap can never be met beside the others. |
| `:no_room_now` | The gaps could be met from a fresh start, but no room was found as the waits stand now. Try again in a later round. |
| `:gaps_too_tight` | No timetable was found even for a fresh start, though there may be one. Waiting is unlikely to help. |

test/added_gaps.stet measures how many gaps are accepted. It has four visits a round, and gaps of 7, 14, 30, 90, 180 and 365 that need 45% to 50% of them, and it tries one more in each of 10,000 rounds. None of those is a replacement.

| The fleet | With every visit made | With one visit in ten missed |
|-|-|-|
| Machines come and go, in about 20,000 changes | 100% | 99.9% |
| 216 machines that were set up together | 99.7% | 99.1% |

The refusals aren't evenly spread. Over its first 1,500 rounds, while its long gaps still ran out together, a fleet like the second accepted 99%, or 90% with visits missed and each item added before its round's reports.

## If you miss a visit
A later round may then have too few visits. They go to the items in service, in this order:
1. Items that have waited for exactly their gap. One that hasn't yet been listed for its gap during this wait goes before one that has.
2. Items that have come due for an early visit and haven't yet been listed for it, with the fewest rounds left first. One that's crowded out stays here until it's listed, is reported or reaches its gap.
3. Overdue items. One whose turn it is in the timetable goes first.
4. Items that are short of their gap, and whose early visit was listed but not reported.
5. Requests, oldest first.
6. The rest, by price.

Any other tie goes to the higher price, then the longer wait, and then the item that was given first. This settles who is on the list, and not the order within it.

**Each missed visit can cost one gap, and no more.** It may be another item's gap, and some rounds later. Say that a, b and c have gaps of 3, 4 and 4, with one visit a round, and you miss an early visit to b. It's listed again at its gap, which can leave a and c at their gaps in the same round, so that one of them is broken. Missing a `:high_price`, a `:requested` or an `:overdue` visit adds nothing to that count.

## What to expect
- **Tight gaps may be refused though they could be met.** `:gaps_exceed_limit` and `:gaps_collide` mean that they're impossible, and `:gaps_too_tight` that no timetable was found. In trials, every random set that needed up to 80% of the visits was accepted. At 85%, the hardest kind was a few short gaps among long ones, with one visit a round, and 7% of those were refused. Some of them are impossible.
- **A repaired class's rates can be rough.** Repairs at a steady pace hardly tell a rare fault from one that soon clears, so the chance of being good is reliable only at about the waits that were seen. If your machines never mend themselves, say so in the guess.
- **A class is learned only from items that are visited twice.** A large class of dead channels is tried to its last item, and again now and then, unless you give it a guess.
- **A class with no guess isn't given up for good.** For pricing, its default guess slows as rounds pass, which makes a visit worth more. After R rounds and n observations, it's one change in R / (n + 1) rounds, or in √R if that's longer. The learned rates don't use this, so they move only with reports.
- **That can take long.** If the price to beat is 100 times its worth, a repair class with no observations may wait about 500 rounds. After discouraging ones, the wait grows with about the square of their number. A use is never priced above its worth, so a class can still lose to higher prices for ever, as can one of worth 0. Your own guess is never slowed.
- **An item that can't be reached or mended may take a visit in every round.** The planner expects the next visit to work. Set the item aside, or retire it.
- **If you're unsure of a guess, leave it out.** One that's far too fast says that repairs don't last, so the class may get no visits to correct it, unless its items have gaps.
- **Learning has a cost.** In simulated fleets with no guesses, uptime ran from 1.5 points below that of taking the machines in turn to 6 points above. It was usually within 4 points of a planner that knew the rates. The worst was 11 points, for two machines that flip in most rounds, since visits in every second round don't show that.
- **A round** takes about 10 ms for 100,000 items at first, and 60 ms for a million. It slows as the waits get more varied, since a class with a new report is fitted again to every different wait that it has seen. With ten classes and gaps of up to 400, those reach about 50 ms and 500 ms. Each class with no guess is also fitted again whenever its rounds double. While a request stands, a round takes about a third longer, and with a million standing, about three times as long. Setting up a million gaps takes about a second, or ten if they need nearly all the visits.
- **A round that looks for room for requests** takes about as long as setup. That happens only if the timetable has under one spare visit in 30 rounds: in round 1, after a change, and then in each round until the waits allow the room that was found.
- **Retiring an item, or adding one with a gap,** takes 1 or 2 ms on average among 100,000 items, and about 20 ms among a million. Now and then it needs a new timetable, which takes about as long as setup. So give a large fleet at setup, and not one item at a time. Retired items don't slow the rounds down.
- **Additions slow down when the gaps need nearly all the visits,** since a short gap then often needs a new timetable. Among 100,000 items with gaps of 20 to 400, that begins at about 95% of the visits, where they average 3 ms. At 97% they take 30 to 40 ms. It begins sooner in a smaller fleet, but costs less: 6 ms among 30,000 items at 90%.
- **A planner lives in memory, and its classes and its visit limit are fixed.** To carry what it learned into a new one, give its `pricing_rates` as the guesses.

## What's proved
These hold for every call that returns, and they assume that the formulas for rates, chances and prices return too. That nothing panics is only tested.

**Setup**
- It refuses every repeated name, and every number that's out of range. It refuses nothing else except for its gaps, so a valid setup with no gaps is always accepted.
- It keeps each class as you gave it, and each item under its own class with the gap that you asked for. A gap above 2^60 rounds counts as 2^60.
- It accepts gaps only with a timetable that's within the visit limit in every round. After a missed visit, more items can still be at their gaps than a list holds.

**A round.** Here and below, "left out" is said only of items in service. An item "comes due" when the planner has no later visit booked for it within its gap. One that comes due while aside counts as having been listed for its gap.
- It lists exactly as many items as the visit limit, or all those in service if there are fewer, and none twice. It never lists one that's aside or retired.
- If you change nothing and make the listed visits, no gap is broken, however long the run. A gap counts from setup, or from its item's last reported visit.
- If you change nothing, then whichever visits you make, no more gaps are ever broken than the `:at_max_gap` and `:ahead_of_gap` visits that you've missed. A gap counts as broken once, when its last round passes with no report.
- A list is in order of its reasons: `:at_max_gap` and `:overdue` together, then `:ahead_of_gap`, `:requested` and `:high_price`. Among the `:requested` visits, the oldest request comes first. In each other group, a higher price does, then a longer wait, and then the item that was given first.
- Whatever was missed, an item that has waited for exactly its gap is left out only if the whole list is of such items.
- An item that has come due for an early visit, and hasn't yet been listed for it, is never left out for an overdue item, or for one with more rounds left.
- No item is listed for its price while one that has come due, or that would come before it in that order, is left out.
- A visit's class, wait, chance and price are its own item's. The chance is worked out at the class's learned rates, and the price at its pricing rates and its worth.
- A visit is `:at_max_gap` just when its item is at its gap. It's `:overdue` just when the item is past its gap, and `:ahead_of_gap` just when the item is short of its gap, and has come due since its last report.

**Requests**
- A request stands, and keeps its place in the order, until its item is reported or retired. Either of those ends it, and nothing else does. An item's status says whether one stands.
- A request is refused just for an unknown name. It changes nothing but the requests, and nothing at all if it's refused or one already stands.
- A requested item in service is left out only if the whole list is of visits for gaps and older requests. Nothing proves that its turn ever comes, even where the gaps leave room.
- A visit is `:requested` only if a request for its item stands, and a requested item is never listed for its price.
- No item is listed as `:requested` while one that's overdue, at its gap or due an early visit is left out.
- The limit on broken gaps, under Changes, holds whatever you request, and missing a `:requested` visit adds nothing to it.

**Changes**
- Whatever calls you make, in any order, no more gaps are broken than the `:at_max_gap` and `:ahead_of_gap` visits that you've missed, plus one for each time that an item came due while aside and was back before it was overdue. So with neither, none is. A gap counts here if its item is in service for its last round.
- No change alters a class, the round, the visit limit or another item's wait, last visit or service. A refused change changes nothing.
- An item that's set aside comes back by itself just when its term ends, and a report doesn't bring it back.
- Setting aside, bringing back and retiring are refused just for an unknown item, or a term below 1.
- Adding refuses every unknown class, name in use and gap below 1. It refuses nothing else except for its gap. Straight after you retire an item with a gap, it accepts any gap that's at least as long.
- An added item comes last, in the class that you named and with the gap that you asked for, as never visited, and with its wait counted from that round.

**Reports and statuses**
- Planning a round changes no class's observations and no item's last visit.
- A report adds one observation, to its item's own class, or none if it's the item's first or ends a request. That records how the item was left, its whole wait and how it was found.
- A report is refused only for an unknown item or for a second visit in one round, and then changes nothing.
- The statuses cover every class and every item. A class's rates are fitted to all of its observations so far, and an item's chance is worked out at its own class's learned rates.

**Checked at run time,** with a panic if the check fails. That none does is only tested.
- Each new timetable, at setup or in a change, is checked to have a place for every item, and to give each a turn as often as its gap needs. The proofs that gaps are kept rest on that check.
- Each round checks that every price is a number of at least 0, and that an item whose booking comes up has a gap.

**Only tested:**
- That setup accepts gaps that can be met, and which error a refusal gives. Its search is compared with an exhaustive one on small sets.
- How often an added gap is accepted, which error a refused addition gives, and that it leaves room for an item whose early visit was missed.
- That retired items leave little behind.
- That a request gets its turn where the gaps leave room, and that a class with no guess is tried again.
- Which items are visited ahead of their gaps, and how far ahead. Some early visits aren't needed to keep any gap.
- The rest of the order in which too few visits are given out. The ranking is proved to follow it, but not that the planner tells it rightly who was missed and whose turn it is. Whole lists are compared with a plain model, with and without changes and requests.
- That the formula for the price gives the Whittle index. It's compared with value iteration at short waits, and with the earnings of fixed plans at long ones.
- The formulas for the default guess and its slowing, the learned and pricing rates, and the chance of being good. The last three are tried on simulated items. The fit climbs from three starts, and now and then misses rates that are slightly likelier.
