# attention

This Stet package is for a program that looks after many machines, channels or accounts, but can visit only a few at a time, while the rest drift between good and bad unseen. It learns how they change, and tells you which to visit next, and why.

You group your *items* into *classes* that behave alike. Time passes in *rounds*, and the *visit limit* is how many visits you can make in one. In each round, the planner lists the items with the highest *prices*, and you report what you found. An item's price is its Whittle index: the cost at which visiting it now breaks even with waiting. You can also give an item a *gap*, which is the most rounds that may pass from one visit to the next. Gaps come before prices.

## An example
In your project, run `stet add DIR you/attention`, where DIR is this folder. Save this program as src/main.stet, and run `stet run src/main.stet`.

```stet
import you/attention { Class, Finding, Item, Planner }

// Make the real visit here.
fn inspect(name: Str) -> Finding { if name == "north" { :repaired } else { :good } }

fn main() {
  pumps = Class {
    name: "pumps",
    purpose: :repair,
    items: [Item { name: "north" }, Item { name: "south" }, Item { name: "well", max_gap: 2 }],
  }

  var planner = Planner([pumps], 1)  // One visit a round.
  for _ in 0..4 {
    for visit in planner.next_round() {
      Console.print("{visit}")
      planner.report(visit.item.name, inspect(visit.item.name))
    }
  }
}
```
```text
north: high price (price 3.79, 50% likely good, waited 1 round)
well: at its maximum gap (price 3.79, 50% likely good, waited 2 rounds)
south: high price (price 3.79, 50% likely good, waited 3 rounds)
well: at its maximum gap (price 0.38, 82% likely good, waited 2 rounds)
```

For a larger example, run `stet build demo/main.stet -o tmp/demo && tmp/demo` in this folder. It looks after 24 simulated machines.

## Settings and calls
| Setting | What it means |
|-|-|
| A class's `purpose` | With `:repair`, an item earns while it's good, and a visit mends it. With `:use`, a visit earns if the item is good, and doesn't change it. |
| A class's `worth` | This is what one good round or one good use earns. It scales the price, and is 1 by default. |
| A class's `guess` | The learning can start from your own *rates*: the chances in one round that a good item goes bad, and that a bad one recovers. In `Guess { rates: Rates { decay: 0.01, recovery: 0.0 }, weight: 500.0 }`, they count as 500 rounds of watching. |
| An item's `max_gap` | This is its gap. An item without one may never be visited. |

| Call | What it does |
|-|-|
| `Planner(classes, visit_limit)` | It sets up, or fails with a `SetupError`. |
| `next_round()` | It starts a round, and returns its list. Call it once in every round. `round()` gives the round's number. |
| `report(name, finding)` | It records a visit, listed or not, as `:good`, `:repaired` or `:left_bad`. An item can be reported once a round. If you miss a visit, report nothing. |
| `request(name)` | It asks for a visit, whatever the price. The request stands until the item is reported or retired. |
| `set_aside(name, rounds)` | It takes an item out of service for that many lists, or with no number, until you call `bring_back(name)`. Its gap runs on meanwhile. |
| `add(item, class)`, `retire(name)` | These add an item as never visited, and drop one for good. |
| `class_statuses()`, `item_statuses()` | These give each class's rates, and each item's wait, chance of being good, service and request. |

A change or a request that's refused fails with a `ChangeError`. attention.stet describes every call and its result.

| A visit's `reason` | Why the item is listed |
|-|-|
| `:overdue` | It's past its gap, because it or another item was missed or set aside. |
| `:at_max_gap` | It has waited for exactly its gap. |
| `:ahead_of_gap` | It's due an early visit, since no later round is sure to have room in time. |
| `:requested` | You asked for it. |
| `:high_price` | It has one of the highest prices. |

## Limits
**Gaps.** The planner accepts gaps only if it finds a *timetable*: a repeating order of visits that keeps them all within the visit limit.
- The errors `:gaps_exceed_limit` and `:gaps_collide` mean that there's no timetable. `:gaps_too_tight` means that none was found, though one may exist. In trials, that happened only to gaps that needed over 80% of the visits.
- An added gap also has to fit the waits that have begun. If it gets `:no_room_now`, try again in a later round. With half of the visits needed, about 99% of mixed gaps were accepted, but a short gap can be refused for many rounds running while long ones run out together.
- A missed visit can break another item's gap, some rounds later.

**Requests.** The planner leaves room for requests wherever setup would accept one more gap of 30.
- A request can wait for ever if there's no such room, if visits keep being missed, or if its item stays aside. Rarely, it can also do so after you add or retire an item, since the planner won't risk a gap to make room again.
- An item that you can't reach or mend may take a visit in every round, and its request can hold up newer ones. Set it aside, or retire it.

**Learning.** A class learns from *observations*, each of which compares two successive reports of an item.
- An item's first report is no observation, and nor is one that ends a request, which may be no fair sample. So a class that's visited only by request is never learned, and a large class of dead channels is tried to its last item unless you give a guess.
- If you're unsure of a guess, leave it out, since one that's far too fast can cost its class every visit. A class with no guess is priced higher as rounds pass, until it's tried again. That can take hundreds of rounds or more, and may never happen at a worth of 0, or to a `:use` class, whose price never passes its worth.
- A repair class's rates can be rough, since steady repairs hardly tell a rare fault from one that soon clears. If your machines never mend themselves, say so in the guess.
- In simulations with no guesses, uptime ran from 1.5 points below that of taking machines in turn to 6 above. It was usually within 4 points of a planner that knew the rates, and at worst 11.

**Size and speed.**
- A planner lives in memory, and its classes and visit limit are fixed. To carry what it learned into a new one, give its `pricing_rates` as the guesses.
- Setting up a million gaps takes 1 to 10 s, and a round of a million items takes 60 to 500 ms, slowing as the waits grow more varied. While requests stand, it takes from a third longer to three times as long.
- Retiring an item, or adding one with a gap, averages about 20 ms among a million. So give a large fleet at setup.
- A change that needs a new timetable takes about as long as setup. That's common once the gaps need 90% to 95% of the visits. A round that's still looking for room for requests takes as long too.

## What's proved
These hold for every call that returns, and assume that the formulas for rates, chances and prices return too.
- **Setup and changes.** Bad names and numbers are always refused, and the only other cause of a refusal is the gaps. Classes and items are kept as you gave them. No change or request alters a class or another item, and a refused call changes nothing. Straight after you retire an item with a gap, any gap that's at least as long is accepted.
- **Requests and terms aside.** A request is never forgotten, and keeps its place in the order. An item that's aside comes back by itself just when its term ends.
- **A list's size.** It holds as many items as the visit limit, or all those in service if they're fewer. None is listed twice, or while aside or retired.
- **Gaps.** Whatever calls you make, no more gaps are broken than the `:at_max_gap` and `:ahead_of_gap` visits that you miss, plus one for each time that an item comes due for such a visit while aside, and is back before it's overdue. With neither, none is broken. A gap that runs out while its item is aside doesn't count.
- **Who is listed.** Among the items in service, one that has waited for exactly its gap is left out only if the whole list is of such items. One that's overdue or due an early visit is never left out for a request or a price. A requested one is left out only for gaps and older requests. None is listed for its price while one with a higher price is left out.
- **A list's order.** Items at or past their gaps come first, then early visits, then requests, and then the rest. Requests go oldest first. Each other group goes by the higher price, then the longer wait, and then the item that was given or added first.
- **What a visit or a status says.** A visit's reason is true of its item's wait, gap and request. The wait, chance and price are that item's own, at rates that are fitted to all of its class's observations.
- **Observations.** Only a report adds one. It goes to the item's own class, and records how the item was left, its whole wait and how it was found.

The proofs about gaps rest on a check that's made of each new timetable as the program runs, which panics unless every item has a turn as often as its gap needs.

## What's only tested
Tests support each of these, but no proof does.
- Nothing panics.
- The price is the Whittle index. It's compared with value iteration, and with the earnings of fixed plans.
- The formulas for guesses, rates and chances are right, and a class with no guess is tried again. Now and then the fit misses rates that are slightly likelier.
- Gaps that can be met are usually accepted, and a refusal at setup or of an addition gives the right error.
- A request gets its turn where there's room.
- Early visits are made, and the rest of a crowded round's visits are given out, as NOTES.md says. Whole lists are compared with a plain model.
- Retired items don't slow the rounds down.
