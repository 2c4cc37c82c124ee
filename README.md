# editions

A Stet package that chooses which edition of each provision governs a case, and says why. You supply the editions, the event whose date selects among them, and the clauses that say how long an old one may be kept. It uses no clock or files, and keeps nothing about any case.

Add it with `stet add DIR policy/editions`, where DIR is this folder.

```stet
import time { Date }
import policy/editions { Edition, Event, Forfeiture, Provision, Rulebook, Sunset, Transition }

fn date(text: Str) -> Date { Date.read(text) else panic("{text} isn't a date") }

fn main() {
  // Customers on v1 keep it until July 2027, unless they sell the account.
  transition = Transition {
    sunsets: [Sunset { deadline: :on(date("2027-07-01")) }],
    forfeitures: [Forfeiture { event: "account_sold" }],
  }

  price = Provision {
    name: "price",
    trigger: "signed_up",
    editions: [
      Edition { name: "v1", effective: date("2020-01-01"), transition },
      Edition { name: "v2", effective: date("2025-01-01") },
    ],
  }

  rulebook = Rulebook.new([price])
  history = [Event { name: "signed_up", date: date("2021-03-01") }]
  for ruling in rulebook.decide(history, date("2026-01-01")) { Console.print("{ruling}") }
}
```

It prints:

```text
price: v1 (grandfathered), due to sunset on 2027-07-01
  2021-03-01: signed_up selects v1, the edition in force
  2025-01-01: v2 takes effect
  2025-01-01: the case is grandfathered on v1
```

demo/main.stet goes on to opt-ins, reinstatement, timelines and the list of cases. Build it with `stet build demo/main.stet -o tmp/demo`, and run tmp/demo.

## Calls

| Call | What it returns |
|-|-|
| `Rulebook.new(provisions)` | The checked rules. It fails with `InvalidRules` for a provision with no editions, a repeated name, two editions with one date, a window that closes before it opens, a forfeiture that cures itself, or a sunset whose `unless` is its own `after` event. |
| `decide(events, day)` | A `Ruling` for each provision, with `governing` (an `edition` and a `status`), the `sunset` that's due, and the `reasons`. |
| `timelines(events)` | A `Timeline` for each provision, with `periods`, `reasons` and `on(day)`. Past the last event, it shows what's due if nothing more happens. |
| `still_relying(cases, day)` | A `Reliance` for each case and provision that's grandfathered on that day. `cases` is a Map from a case's id to its events. |
| `unknown_events(events)` | The names that no provision mentions. Those events have no effect, so look here for misspellings. |

A status is `:current`, `:grandfathered` or `:forfeited`. `governing` is none until the trigger has happened and the first edition has taken effect. Each reason is a date and a `Finding` that you can match on. Rulings, timelines and reliances print as text.

## Transition clauses

A case gets the edition that's in force on its trigger's date. It keeps it for good, unless that edition's `Transition` says otherwise.

| To say | Write |
|-|-|
| Nobody is grandfathered | `Sunset { deadline: :replacement }` |
| The old edition no longer governs from day d | `Sunset { deadline: :on(d) }` |
| It lasts 18 months from the permit, whenever that was issued | `Sunset { deadline: :after("permit", :months(18)) }` |
| It lasts until 90 days after a notice that's sent once it has been replaced | `Sunset { deadline: :after("notice", :days(90)), window: Window {} }` |
| It ends on d, unless the case elected to keep it before then | `Sunset { deadline: :on(d), unless: "elected" }` |
| A case may choose the new edition, up to and including d | `OptIn { event: "accepted", window: Window { through: d } }` |
| A sale ends the entitlement | `Forfeiture { event: "sold" }` |
| So does a lapse, unless it's paid within 30 days | `Forfeiture { event: "lapsed", reinstatements: [Reinstatement { event: "paid", within: :days(30) }] }` |

- **A sunset or an opt-in** moves the case to the edition that's then in force, and that edition's clause takes over.
- **A forfeiture** leaves the case following each new edition as it takes effect.
- **A reinstatement** cures a forfeiture. Once all are cured, the case stands from that day on where it would have without them.
- **An opt-in or a forfeiture counts** from the day that the edition is replaced, unless its `Window` gives another `from`.

### A permit or a notice

Whether a sunset has a `window` decides which of its `after` and `unless` events count.

```stet
// A permit is issued once, and counts for every edition. So leave the window out.
permit = Sunset { deadline: :after("permit", :months(18)) }

// Each edition needs a new notice. This window opens on the day that the edition is replaced.
notice = Sunset { deadline: :after("notice", :days(90)), window: Window {} }
```

Say that A and B share the clause, B takes effect on 2024-01-01 and C on 2026-01-01, and a case on A has the event once, on 2024-02-01.

| Clause | A ends on | B ends |
|-|-|-|
| `permit` | 2025-08-01 | On 2026-01-01, when it's replaced, since the deadline has passed |
| `notice` | 2024-05-01 | 90 days after the first notice on or after 2026-01-01, and never without one |

To count a notice that's sent ahead of the replacement, give the window a `from`. A window includes its `from` and its `through`. It limits the events, and not the sunset, which may fall after it has closed.

NOTES.md has the finer rules, such as how events on one day are ordered.

## What's proved

definition.stet says what governs a case on a day, by living through one day after another. It calls none of the package's code. For all rules that `Rulebook.new` accepts, and all histories:

- Rulings and timelines give the definition's edition and status, for every provision on every day. So they agree with each other.
- A ruling's `sunset` is the first day on which a grandfathered case's answer would change if nothing more happened. It's none if there's no such day, or the case isn't grandfathered.
- `still_relying` lists each grandfathered ruling exactly once, with its edition and sunset, and nothing else.
- Each reason that's given is true of the case on its date, including the editions and events that it names. truth.stet says what each kind asserts.

A definition can be wrong too, so these rules are proved as well:

- At most one edition of a provision governs a case on any day. A timeline's periods have no overlap and no gap, and there's an answer exactly when the trigger has happened and some edition has taken effect.
- An event never changes the edition or the status for days before it happened, in a timeline or a ruling. Nor do repeats, or the order of the events. Adding later events leaves a ruling exactly as it was, reasons and all.
- A case starts on the edition that was in force at its earliest trigger, or on the first edition if the trigger is older.
- It keeps an edition while that edition has had no sunset, and no opt-in or forfeiture within a window since the case first had an edition. It never has it on or after the day of a sunset that it didn't waive, or of an opt-in that came within its window once the edition was replaced.
- An event outside a sunset's window never starts, moves or waives that sunset. Every other event counts, which with no window is the whole history: the first `after` event sets the deadline, and any `unless` event before the deadline waives it.
- If an edition's only clauses are sunsets that count from a notice, with windows that give no `from`, then a case that has had no notice since the replacement keeps it.
- Take an edition that a case starts on, or has kept from an earlier day with no opt-in. If the case breaks one of its forfeiture clauses, within the window, it's `:forfeited` until a reinstatement in that clause cures that very forfeiture in time. No sunset, opt-in, new edition or cure of something else ends that. And a case is `:forfeited` only while a forfeiting event that counted under its own edition is uncured.
- No edition governs before it takes effect, and a case is called grandfathered exactly when its edition has been replaced.

It's also proved that `Rulebook.new` refuses only rules that have one of the flaws listed above, that it accepts no sunset that waives itself, and that each of the five calls ends without a panic, given enough memory.

The proofs stop at the values that the calls return, and don't cover their printed text. They take adding days or months to a date from Stet's `time` module.

## What's only tested

These are tested on 2,500 random sets of rules and histories, each with up to three provisions. 1,500 last for weeks, and 1,000 for years. The results are compared with a plain model that lives through every day, and which checks the proved answers again too.

- That the reasons are all those that the model gives, in its order. The proofs would allow any to be left out, and some events that change nothing get none (NOTES.md, under Reasons). It's also only tested that a later event leaves a *timeline's* earlier reasons as they were.
- That the order of the editions makes no difference, and that the order of the events makes none to the reasons.
- That `still_relying` follows the order of the cases, and then of the provisions.
- That every provision with any other flaw is refused, and that the refusal names one that it has (on as many drafts).
- That `unknown_events` lists just the names that no provision mentions, and that those have no effect (on the 1,500).
- That when a line says that an event didn't count in some role, such as one edition's sunset, leaving it out of that role changes no answer (on the 1,500).

The rest of the printed text is tested by examples, and so is the refusal of two provisions with one name. test/large.stet runs 400,000 events, 400,000 editions, 400,000 notices under 4,000 editions, 2,000 windows of opt-ins and of sunsets, and 50,000 cases, each in a second or two at most. Each provision visits every day that has an event, an edition or a sunset, and looks at all the clauses of the case's edition then, so a long history under thousands of clauses or provisions is slow.
