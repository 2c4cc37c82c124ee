# editions

When terms change, existing customers or projects often keep some of the old ones. This Stet package works out which terms apply to whom on any day, and says why.

A *provision* is one term, such as a price, and its *editions* are the versions that it has had. A *case* is one customer or project, with a history of dated events. The date of one event, the *trigger*, selects the case's edition. A case that keeps its edition after a newer one takes effect is *grandfathered*, and the old edition's clauses say how that can end.

You supply the provisions and the histories. The package never reads the time or a file, and it keeps nothing about any case.

## Getting a ruling

Make a project with `stet new billing tool empty`. In its folder, run `stet add DIR policy/editions`, where DIR is this package's folder. Then put this in src/main.stet, and run `stet run src/main.stet`.

```stet
import time { Date }
import policy/editions { Edition, Event, Forfeiture, Provision, Rulebook, Sunset, Transition }

fn date(text: Str) -> Date { Date.read(text) else panic("{text} isn't a date") }

fn main() {
  // Customers on v1 keep it until July 2027, unless they sell the account.
  transition = Transition {
    sunsets: [Sunset { deadline: :on(date("2027-07-01")) }],
    forfeitures: [Forfeiture { event: "account_sold" }],
  }

  price = Provision {
    name: "price",
    trigger: "signed_up",
    editions: [
      Edition { name: "v1", effective: date("2020-01-01"), transition },
      Edition { name: "v2", effective: date("2025-01-01") },
    ],
  }

  rulebook = Rulebook.new([price])
  history = [Event { name: "signed_up", date: date("2021-03-01") }]
  for ruling in rulebook.decide(history, date("2026-01-01")) { Console.print("{ruling}") }
}
```

It prints:

```text
price: v1 (grandfathered), due to sunset on 2027-07-01
  2021-03-01: signed_up selects v1, the edition in force
  2025-01-01: v2 takes effect
  2025-01-01: the case is grandfathered on v1
```

demo/main.stet goes on to opt-ins, reinstatement, timelines and the list of cases. To see it, run `stet run demo/main.stet` in this folder.

## Calls

| Call | What it returns |
|-|-|
| `Rulebook.new(provisions)` | The checked rules. It fails with `InvalidRules` for a provision with no editions, a repeated name, two editions with one date, a window that closes before it opens, a forfeiture that cures itself, a sunset whose `unless` is its own `after` event, or a flawed clock (see Clocks). |
| `decide(events, day)` | A `Ruling` for each provision, with `governing` (an `edition` and a `status`), what's `due`, the state of its `clocks`, and the `reasons`. |
| `timelines(events)` | A `Timeline` for each provision, with `periods`, `reasons` and `on(day)`. Past the last event, it shows what's due if nothing more is recorded, including the clocks that will run out. |
| `still_relying(cases, day)` | A `Reliance` for each case and provision that's grandfathered on that day, with what's `due`. `cases` is a Map from a case's id to its events. |
| `unknown_events(events)` | The names that no provision mentions. Those events have no effect, so look here for misspellings. |

A history's events may be in any order, and the same event twice on one day counts once. A status is `:current`, `:grandfathered` or `:forfeited`. `governing` is none until the trigger has happened and the first edition has taken effect. Each reason is a date and a `Finding` that you can match on. Rulings, timelines and reliances print as text.

To learn when a grandfathered case will move, use `due`. It has the first `date` on which the answer would change if nothing more were recorded, and its `cause`, which is `:sunset`, `:opt_in` or `:forfeiture`. Only a clock can make one of the last two due. The field `sunset` is kept for older callers. It has the same date if the cause is a sunset, and is otherwise none, even if the case is about to forfeit.

If a sunset's deadline counts from an event, `due` and the sunset's reason have a `countdown`. That's the `span`, and the occurrence that it counts `from`, which may be a clock's running out that's still to come. A ruling prints it, as in "due to sunset on 2024-05-01, 90 days after notice on 2024-02-01", and the list doesn't. A waiver's reason has the earliest event that waived the sunset, with its date.

## Transition clauses

A case gets the edition that's in force on the date of its earliest trigger, or the first edition if the trigger is older than that. It keeps it for good, unless that edition's `Transition` says otherwise.

| To say | Write |
|-|-|
| Nobody is grandfathered | `Sunset { deadline: :replacement }` |
| The old edition no longer governs from day d | `Sunset { deadline: :on(d) }` |
| It lasts 18 months from the permit, whenever that was issued | `Sunset { deadline: :after("permit", :months(18)) }` |
| It lasts until 90 days after a notice that's sent once it has been replaced | `Sunset { deadline: :after("notice", :days(90)), window: Window {} }` |
| It ends on d, unless the case elected to keep it before then | `Sunset { deadline: :on(d), unless: "elected" }` |
| A case may choose the new edition, up to and including d | `OptIn { event: "accepted", window: Window { through: d } }` |
| A sale ends the entitlement | `Forfeiture { event: "sold" }` |
| So does a lapse, unless it's paid within 30 days | `Forfeiture { event: "lapsed", reinstatements: [Reinstatement { event: "paid", within: :days(30) }] }` |

- **A sunset or an opt-in** moves the case to the edition that's then in force, and that edition's clause takes over.
- **A forfeiture** leaves the case following each new edition as it takes effect.
- **A reinstatement** cures a forfeiture. Once all are cured, the case stands from that day on where it would have without them. So it doesn't undo a sunset or an opt-in.
- **An opt-in or a forfeiture counts** from the day that the edition is replaced, unless its `Window` gives another `from`.

### A permit or a notice

A sunset with no `window` counts its `after` and `unless` events throughout the history, and one with a window counts only those within it. Its deadline goes by the first occurrence that counts, and until there is one, it has no deadline.

```stet
// A permit is issued once, and counts for every edition. So leave the window out.
permit = Sunset { deadline: :after("permit", :months(18)) }

// Each edition needs a new notice. This window opens on the day that the edition is replaced.
notice = Sunset { deadline: :after("notice", :days(90)), window: Window {} }
```

Say that A and B share the clause, B takes effect on 2024-01-01 and C on 2026-01-01, and a case on A has the event once, on 2024-02-01.

| Clause | A ends on | B ends |
|-|-|-|
| `permit` | 2025-08-01 | On 2026-01-01, when it's replaced, since the deadline has passed |
| `notice` | 2024-05-01 | 90 days after the first notice on or after 2026-01-01, and never without one |

To count a notice that's sent ahead of the replacement, give the window a `from`. A window includes its `from` and its `through`. It limits the events, and not the sunset, which may fall after it has closed.

## Clocks

A sunset counts from an event's first occurrence. For a time limit that restarts, pauses or can be extended, give the provision a clock. Running out counts as an event with the clock's name, which that provision's trigger or any of its clauses may name.

```stet
import time { Date }
import policy/editions {
  CaseClock, Edition, Event, Extension, Forfeiture, Pause, Provision, Reinstatement, Rulebook,
  Transition,
}

fn date(text: Str) -> Date { Date.read(text) else panic("{text} isn't a date") }

fn main() {
  // A permit lapses after 180 days without an inspection or a renewal. Time under appeal doesn't
  // count. A renewal is a restart too, or one that came before the lapse would give no time.
  lapsed = CaseClock {
    name: "lapsed",
    span: :days(180),
    starts: ["issued", "renewed"],
    restarts: ["inspection", "renewed"],
    stops: ["completed"],
    extensions: [Extension { event: "extended", span: :days(90), limit: 2 }],
    revocations: ["revoked"],
    pauses: [Pause { begins: "appealed", ends: "decided" }],
  }

  // A lapse forfeits edition A, unless the permit is renewed within 30 days.
  renewal = Reinstatement { event: "renewed", within: :days(30) }
  transition = Transition {
    forfeitures: [Forfeiture { event: "lapsed", reinstatements: [renewal] }],
  }

  permit = Provision {
    name: "permit",
    trigger: "applied",
    editions: [
      Edition { name: "A", effective: date("2020-01-01"), transition },
      Edition { name: "B", effective: date("2025-01-01") },
    ],
    clocks: [lapsed],
  }

  history = [
    Event { name: "applied", date: date("2024-02-01") },
    Event { name: "issued", date: date("2024-12-01") },
    Event { name: "appealed", date: date("2025-05-01") },
    Event { name: "decided", date: date("2025-08-01") },
    Event { name: "extended", date: date("2025-08-15") },
  ]

  rulebook = Rulebook.new([permit])
  for ruling in rulebook.decide(history, date("2025-09-01")) { Console.print("{ruling}") }
}
```

It prints:

```text
permit: A (grandfathered), due to forfeit on 2025-11-28
  the clock lapsed is due to run out on 2025-11-28
  2024-02-01: applied selects A, the edition in force
  2024-12-01: issued starts the clock lapsed, which is due to run out on 2025-05-30
  2025-01-01: B takes effect
  2025-01-01: the case is grandfathered on A
  2025-05-01: appealed pauses the clock lapsed, with 29 days left
  2025-08-01: decided resumes the clock lapsed, which is due to run out on 2025-08-30
  2025-08-15: extended adds 90 days to the clock lapsed, which is due to run out on 2025-11-28
```

| Role | What its events do |
|-|-|
| `starts` | Begin a run, if the clock isn't running. Its date is that day plus the span. If the clock is running, or that day has a stop, a reason says that the start didn't count, unless the event restarted the clock. Only this role is required. |
| `restarts` | Move a run's date to that day plus the span, if that's later. It's still the same run. |
| `stops` | End the run without its running out. |
| `extensions` | Add their own span to a run's date, up to any `limit` on their uses in one run. |
| `revocations` | Take back every extension that a run has had before that day, so its date is the one that its start, restarts and paused days alone give it. They work on a paused clock too. Revoked extensions still count against their limits. |
| `pauses` | Put a run's date back one day for each day from `begins` up to, but not including, `ends`. A day counts once, however many pauses cover it. |

A clock runs out as its date begins, so that day's events are too late for that run. The usual windows apply, so this permit forfeits nothing if it lapses before B takes effect. To count that too, give the forfeiture's window a `from`.

No event changes the answer for earlier days. So if a revocation takes a run back to a date that has already come, the clock runs out on the revocation's own day, even if it's paused. An extension on that day still counts first, and adds to the date that the run went back to. If the clock still runs out, a start on that day then begins a new run, with its whole span and fresh limits, and none of that day's extensions.

A clock's state is `:not_running`, `:due(date)` or `:paused(days_left)`, or `:never_due` if its date is past the year 9999. In a reason it can also be `:already_come(date)`, which is the date that a revocation took the run back to, or that an extension then reached, if that's no later than the reason's own day.

A clock is refused if it has a span of zero, no start, another clock's name, an event that both starts and stops it, a pause whose two events are the same, or an event with the name of one of the provision's clocks.

NOTES.md has the finer rules, such as how events on one day are ordered.

## Limits

- **A `from` in a clause that editions share lets one edition's notice or opt-in end the next one too.** The window is then open for both, so give each edition its own `from`.
- **A repeal needs a sunset on every older edition,** and not just on the last. A case goes only by the clause of the edition that it holds.
- **A clause that misspells its clock's name is accepted.** It then never sees the clock run out, and `unknown_events` doesn't warn you.
- **A lapse that a clock counts shouldn't be recorded as well.** A recorded event with the clock's name doesn't affect the clock, but it counts for the trigger and the clauses, so the case can forfeit twice.
- **Pauses don't nest, and one that's never closed holds up the next run.** One ending closes a pause however often it began, and a stop doesn't close it.
- **A caller under `must not panic` is refused,** though the calls are proved not to panic.
- **The list's time grows with the cases times the editions and provisions,** since `still_relying` makes every ruling for every case. A long history under thousands of clauses or provisions is slow too.

## What's proved

The compiler proves what follows for all rules that `Rulebook.new` accepts, and for all histories. A clock's running out counts as an event here too. The proofs stop at the values that the calls return, so they don't cover printed text, and they rely on Stet's `time` module to add days and months.

### The three promises

1. **At most one edition of a provision governs a case on any day.** A timeline's periods have no overlap and no gap.
2. **Grandfathered status, once forfeited, returns only through an explicit reinstatement clause.** No sunset, opt-in, new edition or new run of a clock gives it back by itself.
3. **An event never changes the answer for days before it happened.** Adding later events leaves a ruling exactly as it was, reasons and all, and leaves a timeline's edition and status for those days.

### The answers follow a definition

definition.stet says what governs a case, by living through one day after another, and watch.stet does the same for a clock. They call none of the package's code.

- Rulings and timelines give the definition's edition and status on every day, so they agree. Neither the order of the events nor a repeat on the same day changes those.
- A ruling gives the definition's state for each clock. For a grandfathered case, it gives the day on which the answer is due to change, and the cause. No other case has anything due.
- `still_relying` lists each grandfathered ruling exactly once, with its edition and what's due, and nothing else.
- Each reason that's given is true of the case, including the editions, events, dates and clock states that it names, and so is a ruling's countdown. truth.stet says what each kind of reason asserts.

### The definition does no harm

A definition can be wrong too, so these are proved as well. laws/ has the exact conditions of most of them.

For editions:

- A case has an answer exactly when its trigger has happened and some edition has taken effect. It starts on the edition that its earliest trigger selects.
- No edition governs before it takes effect, and a case is called grandfathered exactly when its edition has been replaced.
- A case loses its edition only by one of that edition's clauses. It never has one on or after the day of a sunset that it didn't waive, or of an opt-in that counted once the edition was replaced.
- A case is called forfeited only while a forfeiture that counted is uncured. If it forfeits an edition that it started on, or kept with no opt-in, only a cure of that very forfeiture ends that. The same goes for any forfeiture by a clock.
- An event outside a sunset's window never starts, moves or waives that sunset, and one inside it counts. So with a clause like `notice` above, an old notice doesn't end the next edition.

For clocks:

- A clock never runs out until it has had its whole span since it last started or restarted, not counting paused days. A run with no pause, extension or later event runs out when its span ends.
- After a day with a start and no stop, the clock is running or paused, with time left.
- A revocation never moves a run's date later, and never takes back an extension from its own day or afterwards.
- A recorded event with a clock's name doesn't change when any of that provision's clocks runs out. With no clocks, only the recorded events count.

### Refusals and panics

`Rulebook.new` refuses only rules that have one of the flaws listed above, and it accepts no sunset that waives itself and no flawed clock. Each of the five calls ends without a panic, given enough memory.

## What's only tested

The tests draw 4,500 random sets of rules and histories. 2,000 of them have clocks, and 500 of those have revocations. Another 2,000 histories are crowded with one clock's extensions and revocations. The answers to all of them are compared with a plain model that lives through every day. These rules rest on random tests alone:

- **No reason is missing or out of order.** The proofs would allow any but a sunset's to be left out, or a later event to change a timeline's earlier reasons. Some events that change nothing get no reason, and NOTES.md says which.
- **A ruling goes by the same sunset as the reason** when several fall together. With no clocks, every due date is a sunset.
- **Order doesn't matter.** The order of the editions changes nothing, and that of the events changes no reason. The list follows the order of the cases, and then of the provisions.
- **Every other flaw is refused,** and the refusal names one that the provision has.
- **`unknown_events` lists just the names that no provision mentions,** and those have no effect.
- **The printed reasons don't mislead.** A sunset's dates add up, and on a day that begins no run, each start that doesn't count gets a reason. In rules with no clocks, an event that's said not to count in some role can be left out of that role.

Examples test the rest of the printed text, and the refusal of two provisions with one name. test/large.stet times inputs such as 400,000 events, 400,000 editions and 50,000 cases, each of which takes a few seconds at most. slow/release.sh releases five programs that import the package, including the two examples above that print something, and checks their output.

To run the checks, use `stet prove --thorough` and `stet test --thorough --scripts`. slow/release.sh takes about six minutes, so it's run by hand.
