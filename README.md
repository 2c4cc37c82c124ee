# editions

A Stet package that chooses which edition of each provision governs a case, and says why. You supply the editions, the event whose date selects among them, and the clauses that say how long an old one may be kept. It never reads the time or a file, and keeps nothing about any case.

Add it with `stet add DIR policy/editions`, where DIR is this folder.

```stet
import time { Date }
import policy/editions { Edition, Event, Forfeiture, Provision, Rulebook, Sunset, Transition }

fn date(text: Str) -> Date { Date.read(text) else panic("{text} isn't a date") }

fn main() {
  // Customers on v1 keep it until July 2027, unless they sell the account.
  transition = Transition {
    sunsets: [Sunset { deadline: :on(date("2027-07-01")) }],
    forfeitures: [Forfeiture { event: "account_sold" }],
  }

  price = Provision {
    name: "price",
    trigger: "signed_up",
    editions: [
      Edition { name: "v1", effective: date("2020-01-01"), transition },
      Edition { name: "v2", effective: date("2025-01-01") },
    ],
  }

  rulebook = Rulebook.new([price])
  history = [Event { name: "signed_up", date: date("2021-03-01") }]
  for ruling in rulebook.decide(history, date("2026-01-01")) { Console.print("{ruling}") }
}
```

It prints:

```text
price: v1 (grandfathered), due to sunset on 2027-07-01
  2021-03-01: signed_up selects v1, the edition in force
  2025-01-01: v2 takes effect
  2025-01-01: the case is grandfathered on v1
```

demo/main.stet goes on to opt-ins, reinstatement, timelines and the list of cases. Build it with `stet build demo/main.stet -o tmp/demo`, and run tmp/demo.

## Calls

| Call | What it returns |
|-|-|
| `Rulebook.new(provisions)` | The checked rules. It fails with `InvalidRules` for a provision with no editions, a repeated name, two editions with one date, a window that closes before it opens, a forfeiture that cures itself, a sunset whose `unless` is its own `after` event, or a flawed clock (see Clocks). |
| `decide(events, day)` | A `Ruling` for each provision, with `governing` (an `edition` and a `status`), what's `due`, the state of its `clocks`, and the `reasons`. |
| `timelines(events)` | A `Timeline` for each provision, with `periods`, `reasons` and `on(day)`. Past the last event, it shows what's due if nothing more is recorded, including the clocks that will run out. |
| `still_relying(cases, day)` | A `Reliance` for each case and provision that's grandfathered on that day, with what's `due`. `cases` is a Map from a case's id to its events. |
| `unknown_events(events)` | The names that no provision mentions. Those events have no effect, so look here for misspellings. |

A status is `:current`, `:grandfathered` or `:forfeited`. `governing` is none until the trigger has happened and the first edition has taken effect. Each reason is a date and a `Finding` that you can match on. Rulings, timelines and reliances print as text.

`due` has the first `date` on which a grandfathered case's answer would change if nothing more were recorded, and its `cause`, which is `:sunset`, `:opt_in` or `:forfeiture`. Only a clock can make one of the last two due. The field `sunset` has the same date if it's a sunset, and otherwise none.

If a sunset's deadline counts from an event, `due` and the sunset's reason have a `countdown`. That's the `span`, and the occurrence that it counts `from`, which may be a clock's running out that's still to come. A ruling prints it, as in "due to sunset on 2024-05-01, 90 days after notice on 2024-02-01", and the list doesn't. A waiver's reason has the earliest event that waived the sunset, with its date.

## Transition clauses

A case gets the edition that's in force on its trigger's date. It keeps it for good, unless that edition's `Transition` says otherwise.

| To say | Write |
|-|-|
| Nobody is grandfathered | `Sunset { deadline: :replacement }` |
| The old edition no longer governs from day d | `Sunset { deadline: :on(d) }` |
| It lasts 18 months from the permit, whenever that was issued | `Sunset { deadline: :after("permit", :months(18)) }` |
| It lasts until 90 days after a notice that's sent once it has been replaced | `Sunset { deadline: :after("notice", :days(90)), window: Window {} }` |
| It ends on d, unless the case elected to keep it before then | `Sunset { deadline: :on(d), unless: "elected" }` |
| A case may choose the new edition, up to and including d | `OptIn { event: "accepted", window: Window { through: d } }` |
| A sale ends the entitlement | `Forfeiture { event: "sold" }` |
| So does a lapse, unless it's paid within 30 days | `Forfeiture { event: "lapsed", reinstatements: [Reinstatement { event: "paid", within: :days(30) }] }` |

- **A sunset or an opt-in** moves the case to the edition that's then in force, and that edition's clause takes over.
- **A forfeiture** leaves the case following each new edition as it takes effect.
- **A reinstatement** cures a forfeiture. Once all are cured, the case stands from that day on where it would have without them.
- **An opt-in or a forfeiture counts** from the day that the edition is replaced, unless its `Window` gives another `from`.

### A permit or a notice

Whether a sunset has a `window` decides which of its `after` and `unless` events count.

```stet
// A permit is issued once, and counts for every edition. So leave the window out.
permit = Sunset { deadline: :after("permit", :months(18)) }

// Each edition needs a new notice. This window opens on the day that the edition is replaced.
notice = Sunset { deadline: :after("notice", :days(90)), window: Window {} }
```

Say that A and B share the clause, B takes effect on 2024-01-01 and C on 2026-01-01, and a case on A has the event once, on 2024-02-01.

| Clause | A ends on | B ends |
|-|-|-|
| `permit` | 2025-08-01 | On 2026-01-01, when it's replaced, since the deadline has passed |
| `notice` | 2024-05-01 | 90 days after the first notice on or after 2026-01-01, and never without one |

To count a notice that's sent ahead of the replacement, give the window a `from`. A window includes its `from` and its `through`. It limits the events, and not the sunset, which may fall after it has closed.

## Clocks

A sunset counts from an event's first occurrence. For a time limit that restarts, pauses or can be extended, give the provision a clock. Running out counts as an event with the clock's name, which that provision's trigger or any of its clauses may name.

```stet
// A permit lapses after 180 days without an inspection or a renewal. Time under appeal doesn't
// count. A renewal is a restart too, or one that came before the lapse would give no time.
lapsed = CaseClock {
  name: "lapsed",
  span: :days(180),
  starts: ["issued", "renewed"],
  restarts: ["inspection", "renewed"],
  stops: ["completed"],
  extensions: [Extension { event: "extended", span: :days(90), limit: 2 }],
  revocations: ["revoked"],
  pauses: [Pause { begins: "appealed", ends: "decided" }],
}

// A lapse forfeits edition A, unless the permit is renewed within 30 days.
renewal = Reinstatement { event: "renewed", within: :days(30) }
transition = Transition { forfeitures: [Forfeiture { event: "lapsed", reinstatements: [renewal] }] }

permit = Provision {
  name: "permit",
  trigger: "applied",
  editions: [
    Edition { name: "A", effective: date("2020-01-01"), transition },
    Edition { name: "B", effective: date("2025-01-01") },
  ],
  clocks: [lapsed],
}

history = [
  Event { name: "applied", date: date("2024-02-01") },
  Event { name: "issued", date: date("2024-12-01") },
  Event { name: "appealed", date: date("2025-05-01") },
  Event { name: "decided", date: date("2025-08-01") },
  Event { name: "extended", date: date("2025-08-15") },
]

Console.print("{Rulebook.new([permit]).decide(history, date("2025-09-01"))[0]}")
```

It prints:

```text
permit: A (grandfathered), due to forfeit on 2025-11-28
  the clock lapsed is due to run out on 2025-11-28
  2024-02-01: applied selects A, the edition in force
  2024-12-01: issued starts the clock lapsed, which is due to run out on 2025-05-30
  2025-01-01: B takes effect
  2025-01-01: the case is grandfathered on A
  2025-05-01: appealed pauses the clock lapsed, with 29 days left
  2025-08-01: decided resumes the clock lapsed, which is due to run out on 2025-08-30
  2025-08-15: extended adds 90 days to the clock lapsed, which is due to run out on 2025-11-28
```

| Role | What its events do |
|-|-|
| `starts` | Begin a run, if the clock isn't running. Its date is that day plus the span. If the clock is running, or that day has a stop, a reason says that the start didn't count, unless the event restarted the clock. Only this role is required. |
| `restarts` | Move a run's date to that day plus the span, if that's later. It's still the same run. |
| `stops` | End the run without its running out. |
| `extensions` | Add their own span to a run's date, up to any `limit` on their uses in one run. |
| `revocations` | Take back every extension that a run has had before that day, so its date is the one that its start, restarts and paused days alone give it. They work on a paused clock too. Revoked extensions still count against their limits. |
| `pauses` | Put a run's date back one day for each day from `begins` up to, but not including, `ends`. A day counts once, however many pauses cover it. |

A clock runs out as its date begins, so that day's events are too late for that run. The usual windows apply, so this permit forfeits nothing if it lapses before B takes effect. To count that too, give the forfeiture's window a `from`.

No event changes the answer for earlier days. So if a revocation takes a run back to a date that has already come, the clock runs out on the revocation's own day, even if it's paused. An extension on that day still counts first, and adds to the date that the run went back to. If the clock still runs out, a start on that day then begins a new run, with its whole span and fresh limits, and none of that day's extensions.

A clock's state is `:not_running`, `:due(date)` or `:paused(days_left)`, or `:never_due` if its date is past the year 9999. In a reason it can also be `:already_come(date)`, which is the date that a revocation took the run back to, or that an extension then reached, if that's no later than the reason's own day.

A clock is refused if it has a span of zero, no start, another clock's name, an event that both starts and stops it, a pause whose two events are the same, or an event with the name of one of the provision's clocks.

NOTES.md has the finer rules, such as how events on one day are ordered.

## What's proved

These hold for all rules that `Rulebook.new` accepts, and all histories. Where a trigger or a clause goes by events, a clock's running out counts as one.

### The answers follow a definition

definition.stet says what governs a case on a day, by living through one day after another, and watch.stet does the same for a clock. They call none of the package's code.

- Rulings and timelines give the definition's edition and status, for every provision on every day. So they agree with each other.
- A ruling gives the definition's state for each clock.
- A ruling's `due` is the first day on which a grandfathered case's answer would change if it had no events after the ruling's day. It's none if there's no such day, or the case isn't grandfathered.
- The cause of what's due is a sunset if one ends the case's edition that day. If not, it's a forfeiture if the case is then forfeited, and otherwise an opt-in.
- A sunset's reason has that sunset's countdown, and a ruling that's due to sunset has that of one which ends its edition on the due date. A countdown is from the first occurrence that counts, and its span ends on the sunset's day, unless the sunset had to wait for the replacement. A waiver's reason has the earliest event that waived it.
- `still_relying` lists each grandfathered ruling exactly once, with its edition and what's due, and nothing else.
- Each reason that's given is true of the case on its date, including the editions, events and clock states that it names. truth.stet says what each kind asserts. A clock's date in a reason is the one that the run then had, and it's called due only if it's still to come.

A definition can be wrong too, so the next two lists are proved as well.

### Editions

- At most one edition of a provision governs a case on any day. A timeline's periods have no overlap and no gap, and there's an answer exactly when the trigger has happened and some edition has taken effect.
- No edition governs before it takes effect, and a case is called grandfathered exactly when its edition has been replaced.
- An event never changes the edition or the status for days before it happened. Adding later events leaves a ruling exactly as it was, reasons and all.
- The order of the events changes no edition or status. Nor does listing the same event twice for one day.
- A case starts on the edition that was in force at its earliest trigger, or on the first edition if the trigger is older.
- A case loses its edition only by one of that edition's sunsets, or by one of its opt-ins or forfeitures that came within its window, once the case had an edition.
- A case never has an edition on or after the day of a sunset that it didn't waive. The same goes for an opt-in that came within its window, once the edition was replaced.
- An event outside a sunset's window never starts, moves or waives that sunset. Within the window, or at any time if there's none, the first `after` event sets the deadline, and any `unless` event before the deadline waives it.
- An old notice doesn't end an edition whose only clauses are like `notice` above, with no `from`. A case keeps that edition if it has had no notice since the replacement.
- A case that breaks a forfeiture clause, within the window, is `:forfeited` until a reinstatement in that clause cures that very forfeiture in time. No sunset, opt-in, new edition or cure of something else ends that. This covers an edition that the case starts on, or has kept from an earlier day with no opt-in.
- A case is `:forfeited` only while it has an uncured forfeiting event that counted under its own edition.

### Clocks and revocations

- A clock never runs out until it has had its whole span since it last started or restarted, not counting paused days, whatever was revoked. A span of months is as many days as it was on that day. A start while the clock is running doesn't count, so a renewal just before a lapse gives no time unless it's listed as a restart too.
- After a day with a start and no stop, the clock is running or paused, with time left.
- A run with no pause, no extension and no later event does run out when its span ends.
- A revocation never moves a run's date later.
- A revocation never takes back an extension from its own day or afterwards: an extension that counts keeps its run going until the date that it gave, unless there's a stop or a revocation on a later day. But on the day of a revocation, that date may already have come, and the extension then gives no time.
- If a clock's running out breaks a forfeiture clause of the case's edition, within the window, the case is `:forfeited` until a reinstatement in that clause cures it in time.
- A recorded event with a clock's name doesn't change when any of that provision's clocks runs out. With no clocks, only the recorded events count.

### Refusals, and where the proofs stop

`Rulebook.new` refuses only rules that have one of the flaws listed above, and it accepts no sunset that waives itself and no flawed clock. Each of the five calls ends without a panic, given enough memory.

The proofs stop at the values that the calls return, and don't cover their printed text. They take adding days or months to a date from Stet's `time` module.

## What's only tested

These are tested on 4,500 random sets of rules and histories, each with up to three provisions. 1,500 last for weeks and 1,000 for years, with no clocks. Another 2,000 last for months, with up to three clocks to a provision, and 500 of those have revocations. The results are compared with a plain model that lives through every day, and which checks the proved answers again too. So are 2,000 histories that are crowded with one clock's extensions and revocations.

- That the reasons are all those that the model gives, in its order. The proofs would allow any but a sunset's to be left out, and some events that change nothing get none (NOTES.md, under Reasons). It's also only tested that a later event leaves a *timeline's* earlier reasons as they were.
- That a start which neither begins a run nor restarts one gets a reason. That the reason is true is proved.
- That a ruling and the reason go by the same sunset when several fall together.
- That with no clocks, every due date is a sunset.
- That the order of the editions makes no difference, and that the order of the events makes none to the reasons.
- That `still_relying` follows the order of the cases, and then of the provisions.
- That every provision with any other flaw is refused, and that the refusal names one that it has (on as many drafts).
- That `unknown_events` lists just the names that no provision mentions, and that those have no effect (on those of weeks and months).
- That when a line says that an event didn't count in some role, such as one edition's sunset, leaving it out of that role changes no answer (on those of weeks, so not for a clock's events).

The dates that are printed for a sunset or a waiver are checked against 3,000 of the random histories. The rest of the printed text is tested by examples, and so is the refusal of two provisions with one name. slow/release.sh releases five programs that import the package, including the two examples above that print something, and checks their output. It takes about six minutes, so `stet test --scripts` doesn't run it.

test/large.stet runs 400,000 events, 400,000 editions, 400,000 notices under 4,000 editions, 2,000 windows of opt-ins and of sunsets, 80,000 runs of a clock, 100,000 revocations, 400,000 starts, 2,000 clocks, and 50,000 cases with and without clocks, each in about three seconds at most. Each provision visits every day that has an event, an edition or a sunset, and looks at all the clauses of the case's edition then, so a long history under thousands of clauses or provisions is slow. A clock visits only the days that have one of its own events.
