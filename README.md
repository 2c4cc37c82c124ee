# editions

A Stet package that chooses which edition of each provision governs a case, and says why. You supply the editions, the event whose date selects among them, and the clauses that say how long an old one may be kept. It uses no clock or files, and keeps nothing about any case.

Add it with `stet add DIR policy/editions`, where DIR is this folder.

```stet
import time { Date }
import policy/editions { Edition, Event, Forfeiture, Provision, Rulebook, Sunset, Transition }

fn date(text: Str) -> Date { Date.read(text) else panic("{text} isn't a date") }

fn main() {
  // Customers on v1 keep it until July 2027, unless they sell the account.
  transition = Transition {
    sunsets: [Sunset { deadline: :on(date("2027-07-01")) }],
    forfeitures: [Forfeiture { event: "account_sold" }],
  }

  price = Provision {
    name: "price",
    trigger: "signed_up",
    editions: [
      Edition { name: "v1", effective: date("2020-01-01"), transition },
      Edition { name: "v2", effective: date("2025-01-01") },
    ],
  }

  rulebook = Rulebook.new([price])
  history = [Event { name: "signed_up", date: date("2021-03-01") }]
  for ruling in rulebook.decide(history, date("2026-01-01")) { Console.print("{ruling}") }
}
```

It prints:

```text
price: v1 (grandfathered), due to sunset on 2027-07-01
  2021-03-01: signed_up selects v1, the edition in force
  2025-01-01: v2 takes effect
  2025-01-01: the case is grandfathered on v1
```

demo/main.stet goes on to opt-ins, reinstatement, timelines and the list of cases. Build it with `stet build demo/main.stet -o tmp/demo`, and run tmp/demo.

## Calls

| Call | What it returns |
|-|-|
| `Rulebook.new(provisions)` | The checked rules. It fails with `InvalidRules` for a provision with no editions, a repeated name, two editions with one date, a window that closes before it opens, or a forfeiture that cures itself. |
| `decide(events, day)` | A `Ruling` for each provision, with `governing` (an `edition` and a `status`), the `sunset` that's due, and the `reasons`. |
| `timelines(events)` | A `Timeline` for each provision, with `periods`, `reasons` and `on(day)`. Past the last event, it shows what's due if nothing more happens. |
| `still_relying(cases, day)` | A `Reliance` for each case and provision that's grandfathered on that day. `cases` is a Map from a case's id to its events. |
| `unknown_events(events)` | The names that no provision mentions. Those events have no effect, so look here for misspellings. |

A status is `:current`, `:grandfathered` or `:forfeited`. `governing` is none until the trigger has happened and the first edition has taken effect. Each reason is a date and a `Finding` that you can match on. Rulings, timelines and reliances print as text.

## Transition clauses

A case gets the edition that's in force on its trigger's date. It keeps it for good, unless that edition's `Transition` says otherwise.

| To say | Write |
|-|-|
| Nobody is grandfathered | `Sunset { deadline: :replacement }` |
| The old edition no longer governs from day d | `Sunset { deadline: :on(d) }` |
| It lasts 18 months from the permit | `Sunset { deadline: :after("permit", :months(18)) }` |
| It ends on d, unless the case elected to keep it before then | `Sunset { deadline: :on(d), unless: "elected" }` |
| A case may choose the new edition, up to and including d | `OptIn { event: "accepted", window: Window { through: d } }` |
| A sale ends the entitlement | `Forfeiture { event: "sold" }` |
| So does a lapse, unless it's paid within 30 days | `Forfeiture { event: "lapsed", reinstatements: [Reinstatement { event: "paid", within: :days(30) }] }` |

- **A sunset or an opt-in** moves the case to the edition that's then in force, and that edition's clause takes over.
- **A forfeiture** leaves the case following each new edition as it takes effect.
- **A reinstatement** cures a forfeiture. Once all are cured, the case stands from that day on where it would have without them.
- **An opt-in or a forfeiture counts** from the day that the edition is replaced, unless its `Window` gives another `from`.

NOTES.md has the finer rules, such as how events on one day are ordered.

## What's proved

For all rules and histories:

- At most one edition of a provision governs a case on any day. A timeline's periods have no overlap and no gap, and there's an answer exactly when the trigger has happened and some edition has taken effect.
- A case isn't grandfathered on an edition if, since that edition was replaced, it has had one of its forfeiting events within the window, and no reinstatement that the clause names has followed in time. This holds of rulings and of timelines.
- A timeline goes from forfeited to any other status only on the day of a reinstating event, which is in time for an earlier forfeiting event under one of the provision's clauses.
- Adding events to a history leaves the rulings for earlier days exactly as they were, reasons and all.
- No edition governs before it takes effect, and a case is called grandfathered exactly when its edition has been replaced.

## What's only tested

These are tested by examples, and on 1,500 random rules and histories, where the answers are compared with a plain model that lives through every day:

- Which edition the trigger selects, and that a case loses it when a sunset, an opt-in or a forfeiture says so, and at no other time. So is the sunset date that a ruling gives.
- That a forfeiture counts in a window that opens before the replacement, that a forfeited case has the status `:forfeited`, and that a timely reinstatement is granted.
- That timelines, rulings and `still_relying` agree, and so that an event doesn't change a timeline's earlier days either.
- That the order of events and editions makes no difference.

The reasons' wording, the refusal of bad rules and `unknown_events` are tested by examples. test/large.stet runs 200,000 events, 10,000 editions and 50,000 cases, in a second or two altogether.
