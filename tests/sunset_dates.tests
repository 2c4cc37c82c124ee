// Which occurrence of an event a sunset went by.
import editions { Countdown, Due, Provision, Sunset, Transition, Window }
import ./helpers { date, events, headline, listed, ruling_on }
import ./permits { issued_and, permit }
import ./prices { notice_sunset, price_with }

const noticed: List<Str> = [
  "2021-01-01 signed_up",
  "2023-11-01 notice",
  "2024-02-01 notice",
  "2024-03-01 notice",
]

fn waivable_notice(window: Window? = Window {}) -> Sunset {
  Sunset { ..notice_sunset(window), unless: "elected" }
}

fn ended_by(sunsets: [Sunset]) -> Provision { price_with(Transition { sunsets }) }

fn last_reason(provision: Provision, history: [Str], day: Str) -> Text {
  "{ruling_on(provision, history, day).reasons.last() else panic("{day}")}"
}

test "a ruling and the sunset's reason give the notice that counted" {
  provision = ended_by([waivable_notice()])
  expect headline(provision, noticed, "2024-03-15")
    == "price: A (grandfathered), due to sunset on 2024-05-01, 90 days after notice on 2024-02-01"
  expect last_reason(provision, noticed, "2024-05-01")
    == "2024-05-01: A sunsets by its deadline of 90 days after notice on 2024-02-01, counting only "
      + "events within its window, with no elected in that window before then, and gives way to B"
}

test "the notice and the election are data too" {
  provision = ended_by([waivable_notice()])
  countdown = Countdown { from: events(["2024-02-01 notice"])[0], span: :days(90) }
  expect ruling_on(provision, noticed, "2024-03-15").due
    == Due { date: date("2024-05-01"), cause: :sunset, countdown }
  expect ruling_on(provision, noticed, "2024-05-01").reasons.last()?.finding
    == :sunset("A", waivable_notice(), "B", countdown)

  election = "2024-04-01 elected"
  expect ruling_on(provision, noticed + [election], "2024-05-01").reasons.last()?.finding
    == :sunset_waived("A", events([election])[0])
}

test "with no window, the first notice of all counts" {
  expect last_reason(ended_by([waivable_notice(none)]), noticed, "2024-01-30")
    == "2024-01-30: A sunsets by its deadline of 90 days after notice on 2023-11-01, "
      + "with no elected before then, and gives way to B"
}

test "a due date and the list leave the notice out of their text" {
  due = ruling_on(ended_by([waivable_notice()]), noticed, "2024-03-15").due
  expect due.map(each => "{each}") == "due to sunset on 2024-05-01"
  expect listed(ended_by([waivable_notice()]), noticed, "2024-03-15").map(entry => "{entry}")
    == ["Ann relies on A of price, due to sunset on 2024-05-01"]
}

test "a waiver's reason gives the earliest election that counted" {
  history = noticed + ["2024-04-10 elected", "2024-04-01 elected", "2023-12-01 elected"]
  expect last_reason(ended_by([waivable_notice()]), history, "2024-05-01")
    == "2024-05-01: a sunset of A is waived, since elected on 2024-04-01 came in time"
}

test "of the sunsets that fall together, both go by the first listed that wasn't waived" {
  notice = notice_sunset()
  reminder = Sunset { deadline: :after("reminder", :months(1)) }
  fixed = Sunset { deadline: :on(date("2024-05-01")) }
  (sunsets, due, deadline) = each(
    (
      [notice, reminder],
      ", 90 days after notice on 2024-02-01",
      "90 days after notice on 2024-02-01",
    ),
    (
      [waivable_notice(), reminder],
      ", 1 month after reminder on 2024-04-01",
      "1 month after reminder on 2024-04-01",
    ),
    ([fixed, notice], "", "2024-05-01"),
  )

  history = noticed + ["2024-04-01 reminder", "2024-04-01 elected"]
  expect headline(ended_by(sunsets), history, "2024-04-30")
    == "price: A (grandfathered), due to sunset on 2024-05-01{due}"
  expect last_reason(ended_by(sunsets), history, "2024-05-01")
    .starts_with("2024-05-01: A sunsets by its deadline of {deadline},")
}

test "a ruling can count from a running out that's still to come" {
  provision = permit(a: Transition { sunsets: [Sunset { deadline: :after("lapsed", :days(30)) }] })
  (added, day, due) = each(
    ("2025-03-01 called", "2025-02-01", "2025-06-29, 30 days after lapsed on 2025-05-30"),
    ("2025-03-01 extended", "2025-02-01", "2025-06-29, 30 days after lapsed on 2025-05-30"),
    ("2025-03-01 extended", "2025-03-01", "2025-09-27, 30 days after lapsed on 2025-08-28"),
  )

  expect headline(provision, issued_and([added]), day)
    == "permit: A (grandfathered), due to sunset on {due}"
}
