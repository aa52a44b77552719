# attention

A Stet package for a caretaker program that can visit only a few of its machines, channels or accounts in each round, while the rest drift between good and bad unseen. It learns how each class of item decays and recovers, tracks the chance that each item is good, and lists each round's visits with their reasons.

Items are ranked by their Whittle index, which is the price at which visiting one now breaks even with waiting.

## Start here
Add it with `stet add DIR you/attention`, where DIR is this folder.

```stet
import you/attention { Class, Finding, Item, Planner }

// Make the real visit here.
fn inspect(name: Str) -> Finding { if name == "north" { :repaired } else { :good } }

fn main() {
  pumps = Class {
    name: "pumps",
    purpose: :repair,
    items: [Item { name: "north" }, Item { name: "south" }, Item { name: "well", max_gap: 2 }],
  }

  var planner = Planner([pumps], 1)  // One visit a round.
  for _ in 0..4 {
    for visit in planner.next_round() {
      Console.print("{visit}")
      planner.report(visit.item.name, inspect(visit.item.name))
    }
  }
}
```
```text
north: high price (price 3.79, 50% likely good, waited 1 round)
well: at its maximum gap (price 3.79, 50% likely good, waited 2 rounds)
south: high price (price 3.79, 50% likely good, waited 3 rounds)
well: at its maximum gap (price 0.38, 82% likely good, waited 2 rounds)
```

demo/main.stet looks after 24 simulated machines, and compares the result with taking them in turn. To run it: `stet build demo/main.stet -o tmp/demo && tmp/demo`.

## Calls
| Call | What it does |
|-|-|
| `Planner(classes, visit_limit)` | Sets up, or fails with a `SetupError`. |
| `next_round()` | Moves on one round, and returns its visits, most urgent first. Call it once in every round. |
| `report(name, finding)` | Records a visit in this round, listed or not, as `:good`, `:repaired` or `:left_bad`. If you couldn't make a visit, report nothing. |
| `class_statuses()` | Returns each class's learned rates, and those that it's priced at. |
| `item_statuses()` | Returns each item's chance of being good, and how long it has waited. |
| `round()` | Returns the current round's number. |

| Setting | What it means |
|-|-|
| A class's `purpose` | With `:repair`, an item earns while it's good, and a visit mends it, as with a machine. With `:use`, a visit earns if the item is good, and doesn't change it, as with a channel. |
| A class's `worth` | What one good round or one good use earns. It scales the price, and is 1 unless you set it. |
| A class's `guess` | Where the learning starts, as in `Guess { rates: Rates { decay: 0.01, recovery: 0.0 }, weight: 500.0 }`. The weight is the rounds of watching that it counts as. It's optional. |
| An item's `max_gap` | The most rounds from one visit to the next. It's optional, but an item without one may never be visited. |

| A visit's `reason` | Why it's listed |
|-|-|
| `:overdue` | It's past its gap, because a listed visit wasn't reported. |
| `:at_max_gap` | It has waited for exactly its gap. |
| `:ahead_of_gap` | No later round is sure to have room for it in time. |
| `:high_price` | No gap needs this visit, and the item has one of the highest prices. |

## What to expect
- **Very tight gaps may be refused though they could be met.** `:gaps_exceed_limit` and `:gaps_collide` mean that they're impossible, and `:gaps_too_tight` that no timetable was found. In trials, every random set that needed up to 80% of the visits was accepted, and all but one in 3,700 at 85%.
- **A repaired class's rates can be rough.** Repairs at a steady pace hardly tell a rare fault from one that soon clears, so the chance of being good is reliable only at about the waits that were seen. If your machines never mend themselves, say so in the guess.
- **If you're unsure of a guess, leave it out.** One that's far too fast says that repairs don't last, so the class may get no visits to correct it, unless its items have gaps.
- **Learning has a cost.** In simulated fleets with no guesses, uptime ran from 1.5 points below that of taking the machines in turn to 6 points above. It was within 4 points of a planner that knew the rates.
- **A round** takes about 10 ms for 100,000 items, and 60 ms for a million. Setting up a million gaps takes a few seconds.
- **A planner lives in memory, and its items are fixed.** To carry what it learned into a new one, give its `pricing_rates` as the guesses.

## What's proved
These hold for every call that returns.
- A round lists exactly as many items as the visit limit, or all of them if there are fewer, and none twice.
- An item is listed before its maximum gap runs out, counting from setup or from its last reported visit. So if you make the listed visits, no gap is broken.
- In a list, items at or past their gaps come first, then those that are early for a gap, and then the rest by falling price.
- No item is listed for its price while one that's at its gap, or has a higher price, is left out.
- Planning a round changes no class's observations and no item's last visit. A report adds one observation, to its item's own class, or none if it's the item's first.
- A report is refused only for an unknown item or for a second visit in one round, and then changes nothing.

**Checked at run time:** Setup checks its timetable against every gap, and each round checks that the gaps need no more visits than the limit. The proofs about gaps and the limit rest on those checks, which would panic. That they never fail is only tested.

**Only tested:**
- That setup refuses the right gaps. Its search is compared with an exhaustive one on small sets.
- Which items are visited ahead of their gaps, and how far ahead.
- That the price is the Whittle index, which is compared with value iteration.
- The learned rates and the chances of being good, on simulated items.
