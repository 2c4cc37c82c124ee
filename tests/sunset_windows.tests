import editions { Edition, Forfeiture, Provision, Reinstatement, Sunset, Transition, Window }
import ./helpers { date, edition, explained, headline, listed, periods, timeline_of }
import ./prices { notice_sunset, price, price_with, signed_up }

const notice_of_a = "2024-02-01 notice"

fn after_notice(window: Window? = Window {}) -> Transition {
  Transition { sunsets: [notice_sunset(window)] }
}

// A and B each last until 90 days after a notice that comes once they're replaced.
fn with_notices() -> Provision { price_with(after_notice(), after_notice()) }

fn with_election_under_b() -> Provision {
  sunset = Sunset { deadline: :on(date("2026-07-01")), unless: "elected", window: Window {} }
  price_with(after_notice(), Transition { sunsets: [sunset] })
}

// The periods of a case that has had notice of A, up to C's effective date.
const through_2025: List<Text> = [
  "2021-03-01 A (current)",
  "2024-01-01 A (grandfathered)",
  "2024-05-01 B (current)",
]

const keeps_b: List<Text> = through_2025 + ["2026-01-01 B (grandfathered)"]

test "with a window, an old notice doesn't end the next edition" {
  expect periods(with_notices(), [signed_up, notice_of_a]) == keeps_b
  expect listed(with_notices(), [signed_up, notice_of_a], "2026-06-01").map(each => "{each}")
    == ["Ann relies on B of price, with no sunset due"]
}

test "with no window, one event counts for every edition" {
  expect periods(price_with(after_notice(none), after_notice(none)), [signed_up, notice_of_a])
    == through_2025 + ["2026-01-01 C (current)"]
}

test "a `from` in a shared clause lets one notice end both editions" {
  clause = after_notice(Window { from: date("2023-10-01") })
  provision = price_with(clause, clause)
  history = [signed_up, notice_of_a]
  expect periods(provision, history) == through_2025 + ["2026-01-01 C (current)"]
  expect explained(provision, history, "2026-01-01").lines().last()
    == "  2026-01-01: B sunsets by its deadline of 90 days after notice on 2024-02-01, "
      + "counting only events within its window, and gives way to C"
  expect periods(provision, [notice_of_a, "2025-03-01 signed_up"])
    == ["2025-03-01 B (current)", "2026-01-01 C (current)"]
}

test "README.md's permit counts for both editions" {
  permit = Transition { sunsets: [Sunset { deadline: :after("permit", :months(18)) }] }
  expect periods(price_with(permit, permit), [signed_up, "2024-02-01 permit"]).last_items(2)
    == ["2025-08-01 B (current)", "2026-01-01 C (current)"]
}

test "the deadline counts from the first notice within the window" {
  (day, ruling) = each(
    ("2026-02-28", "price: B (grandfathered)"),
    (
      "2026-03-01",
      "price: B (grandfathered), due to sunset on 2026-05-30, 90 days after notice on 2026-03-01",
    ),
    (
      "2026-05-29",
      "price: B (grandfathered), due to sunset on 2026-05-30, 90 days after notice on 2026-03-01",
    ),
    ("2026-05-30", "price: C (current)"),
  )

  history = [signed_up, notice_of_a, "2026-04-01 notice", "2026-03-01 notice"]
  expect headline(with_notices(), history, day) == ruling
}

test "a window opens on the day that its edition is replaced" {
  expect periods(with_notices(), [signed_up, notice_of_a, "2025-12-31 notice"]) == keeps_b
  expect periods(with_notices(), [signed_up, notice_of_a, "2026-01-01 notice"])
    == keeps_b + ["2026-04-01 C (current)"]
}

test "a window includes both its ends, and the sunset may fall after it has closed" {
  autumn = Window { from: date("2025-09-01"), through: date("2025-12-31") }
  provision = price_with(after_notice(), after_notice(autumn))
  expect periods(provision, [signed_up, notice_of_a, "2025-08-31 notice"]) == keeps_b
  expect periods(provision, [signed_up, notice_of_a, "2025-09-01 notice"])
    == through_2025 + ["2026-01-01 C (current)"]
  expect periods(provision, [signed_up, notice_of_a, "2025-12-31 notice"])
    == keeps_b + ["2026-03-31 C (current)"]
  expect periods(provision, [signed_up, notice_of_a, "2026-01-01 notice"]) == keeps_b
}

test "a waiver has to be within the window, and before the deadline" {
  early = "2025-01-15 elected"
  moves = keeps_b + ["2026-07-01 C (current)"]
  expect periods(with_election_under_b(), [signed_up, notice_of_a, early]) == moves
  expect periods(with_election_under_b(), [signed_up, notice_of_a, early, "2026-06-30 elected"])
    == keeps_b
  expect periods(with_election_under_b(), [signed_up, notice_of_a, early, "2026-07-01 elected"])
    == moves
}

test "an event within the window counts even if the case had no edition yet" {
  provision = price_with(after_notice(Window { from: date("2023-10-01") }), after_notice())
  expect periods(provision, ["2023-12-01 notice", "2023-12-15 signed_up"]) == [
    "2023-12-15 A (current)",
    "2024-01-01 A (grandfathered)",
    "2024-02-29 B (current)",
    "2026-01-01 B (grandfathered)",
  ]
}

test "a notice to a forfeited case ends only the edition that it was for" {
  lapse = Forfeiture { event: "lapsed", reinstatements: [Reinstatement { event: "paid" }] }
  provision = price_with(Transition { ..after_notice(), forfeitures: [lapse] }, after_notice())
  expect periods(provision, [signed_up, notice_of_a, "2024-01-10 lapsed", "2026-02-01 paid"]) == [
    "2021-03-01 A (current)",
    "2024-01-01 A (grandfathered)",
    "2024-01-10 B (after forfeiture)",
    "2026-01-01 C (after forfeiture)",
    "2026-02-01 B (grandfathered)",
  ]
}

test "a window may close on the day that it opens" {
  provision = price_with(after_notice(), after_notice(Window { through: date("2026-01-01") }))
  expect periods(provision, [signed_up, notice_of_a]) == keeps_b
  expect periods(provision, [signed_up, notice_of_a, "2026-01-01 notice"])
    == keeps_b + ["2026-04-01 C (current)"]
}

// Returns each reason that says that an event doesn't count for a sunset.
fn missed_windows(provision: Provision, history: [Str]) -> List<Text> {
  reasons = timeline_of(provision, history).reasons
  reasons.filter(each => each.finding is :outside_sunset_window(_, _)).map(each => "{each}")
}

test "the reasons say that a notice came before its window opened" {
  expect missed_windows(with_notices(), [signed_up, notice_of_a, "2025-12-31 notice"])
    == ["2025-12-31: notice doesn't count for a sunset of B, being outside its window"]
  expect missed_windows(with_notices(), [signed_up, notice_of_a, "2026-01-01 notice"]) == []
}

test "the reasons say that a notice came after its window closed, even if it's a repeat" {
  provision = price_with(after_notice(Window { through: date("2024-02-01") }))
  expect missed_windows(provision, [signed_up, notice_of_a, "2024-02-02 notice"])
    == ["2024-02-02: notice doesn't count for a sunset of A, being outside its window"]
}

test "an event is dismissed once, and only if it misses every sunset that names it" {
  spring = Window { from: date("2023-03-01"), through: date("2023-05-31") }
  waivable = Sunset { deadline: :on(date("2025-01-01")), unless: "notice", window: spring }
  history = [signed_up, "2023-05-31 notice", "2023-06-01 notice", notice_of_a]
  expect missed_windows(price_with(Transition { sunsets: [notice_sunset(), waivable] }), history)
    == ["2023-06-01: notice doesn't count for a sunset of A, being outside its window"]

  unlimited = Transition { sunsets: [waivable, notice_sunset(none)] }
  expect missed_windows(price_with(unlimited), history) == []
}

test "an event that misses a sunset's window may still count in another role" {
  forfeiture = Forfeiture { event: "notice", window: Window { from: date("2020-01-01") } }
  provision = price_with(Transition { ..after_notice(), forfeitures: [forfeiture] })
  expect explained(provision, [signed_up, "2023-06-01 notice"], "2023-06-01") == """
    price: A (after forfeiture)
      2021-03-01: signed_up selects A, the edition in force
      2023-06-01: notice doesn't count for a sunset of A, being outside its window
      2023-06-01: notice forfeits the right to stay on A
    """
}

test "only the sunsets of the edition that the case holds dismiss an event" {
  expect missed_windows(with_notices(), ["2021-02-28 notice", signed_up]) == []
  expect missed_windows(with_election_under_b(), [signed_up, "2023-01-01 elected"]) == []

  // On the day of A's sunset, the case already holds B.
  expect missed_windows(with_notices(), [signed_up, notice_of_a, "2024-05-01 notice"])
    == ["2024-05-01: notice doesn't count for a sunset of B, being outside its window"]
}

test "the newest edition's window hasn't opened, unless it gives a date" {
  open = Window { from: date("2020-01-01") }
  only = edition("A", "2020-01-01")
  expect missed_windows(price([Edition { ..only, transition: after_notice() }]), [
    signed_up,
    notice_of_a,
  ]) == ["2024-02-01: notice doesn't count for a sunset of A, being outside its window"]
  expect missed_windows(price([Edition { ..only, transition: after_notice(open) }]), [
    signed_up,
    notice_of_a,
  ]) == []
}

test "a sunset with a window says that only events within it counted" {
  expect explained(with_notices(), [signed_up, notice_of_a], "2024-05-01").lines().last()
    == "  2024-05-01: A sunsets by its deadline of 90 days after notice on 2024-02-01, counting only events within its window, and gives way to B"
}

test "a sunset doesn't deny an election that came outside its window" {
  expect explained(
    with_election_under_b(),
    [signed_up, notice_of_a, "2025-01-15 elected"],
    "2026-07-01",
  )
      .lines()
      .last_items(4)
    == [
      "  2025-01-15: elected doesn't count for a sunset of B, being outside its window",
      "  2026-01-01: C takes effect",
      "  2026-01-01: the case is grandfathered on B",
      "  2026-07-01: B sunsets by its deadline of 2026-07-01, counting only events within its window, with no elected in that window before then, and gives way to C",
    ]
}
