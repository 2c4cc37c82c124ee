// A start that comes while the clock is running, or on the day of a stop.
import editions { CaseClock, Due, Extension, Provision }
import ./helpers { clock_reasons, date, headline, listed, periods, state_on }
import ./permits { extended, forfeits_on, issued_and, kept_for_good, lapse_clock, permit }

const revoked_and_renewed: List<Str> = ["2025-07-01 revoked", "2025-07-01 renewed"]

test "a start on the day that a revocation runs the clock out begins a new run" {
  history = issued_and([extended] + each(revoked_and_renewed, revoked_and_renewed.reversed()))
  expect headline(permit(), history, "2025-06-30")
    == "permit: A (grandfathered), due to forfeit on 2025-08-28"
  expect headline(permit(), history, "2025-07-01")
    == "permit: A (grandfathered), due to forfeit on 2025-12-28"
  expect periods(permit(), history) == forfeits_on("2025-12-28")
  expect clock_reasons(permit(), history)[3..] == [
    "2025-07-01: the clock lapsed runs out",
    "2025-07-01: renewed starts the clock lapsed, which is due to run out on 2025-12-28",
    "2025-12-28: the clock lapsed runs out",
  ]

  expect listed(permit(), history, "2025-07-01").map(entry => entry.due)
    == [Due { date: date("2025-12-28"), cause: :forfeiture }]
}

test "that run has its extensions afresh" {
  lines = [extended, "2025-03-01 extended", "2025-08-01 extended"] + revoked_and_renewed
  expect periods(permit(), issued_and(lines)) == forfeits_on("2026-03-28")
}

test "that run waits for an open pause" {
  history =
    issued_and([extended, "2025-06-15 appealed", "2025-08-01 decided"] + revoked_and_renewed)
  expect state_on(permit(), history, "2025-07-01") == :paused(180)
  expect periods(permit(), history) == forfeits_on("2026-01-28")
}

test "that run gives nothing back unless its start is a cure" {
  history = issued_and([extended, "2025-07-01 revoked", "2025-07-01 issued"])
  expect state_on(permit(), history, "2025-07-01") == :due(date("2025-12-28"))
  expect periods(permit(), history) == forfeits_on("2025-07-01")
}

test "the start begins nothing if that day's extension keeps the old run going" {
  expect periods(permit(), issued_and([extended, "2025-07-01 extended"] + revoked_and_renewed))
    == forfeits_on("2025-08-28")
}

test "an extension that doesn't keep the old run going adds nothing to the new one" {
  clock = CaseClock {
    ..lapse_clock(),
    extensions: [Extension { event: "extended", span: :days(90) }],
  }

  history = issued_and([
    extended,
    "2025-03-01 extended",
    "2025-10-01 revoked",
    "2025-10-01 extended",
    "2025-10-01 renewed",
    "2025-11-01 revoked",
  ])

  expect periods(permit([clock]), history) == forfeits_on("2026-03-30")
  expect clock_reasons(permit([clock]), history)
    .has("2025-11-01: revoked finds nothing to revoke on the clock lapsed")
}

// Returns each reason that says that an event doesn't count as a start.
fn idle_starts(provision: Provision, history: [Str]) -> List<Text> {
  clock_reasons(provision, history).filter(line => line.contains("as a start"))
}

fn idle_start(day: Str, event: Str, why: Str) -> Text {
  "{day}: {event} doesn't count as a start of the clock lapsed, since {why}"
}

const running = "the clock is running"
const stopped = "that day has a stop"

fn restarted_by(restarts: [Text]) -> Provision { permit([CaseClock { ..lapse_clock(), restarts }]) }

test "an early renewal gives no time, and a reason says why" {
  history = issued_and(["2025-05-29 renewed"])
  expect periods(permit(), history) == forfeits_on("2025-05-30")
  expect idle_starts(permit(), history) == [idle_start("2025-05-29", "renewed", running)]
}

test "a paused or just revoked clock is running too" {
  lines = each(["2025-06-15 appealed"], ["2025-07-01 revoked", "2025-07-01 extended"])
  expect idle_starts(permit(), issued_and([extended, "2025-07-01 renewed"] + lines))
    == [idle_start("2025-07-01", "renewed", running)]
}

test "a renewal that restarts the clock isn't dismissed, even if another event does too" {
  provision = restarted_by(["inspection", "renewed"])
  history = issued_and(["2025-05-29 renewed", each("2025-05-29 inspection", "2025-05-29 called")])
  expect periods(provision, history) == forfeits_on("2025-11-25")
  expect idle_starts(provision, history).is_empty()
}

test "another event's restart doesn't hide a start that didn't count" {
  expect idle_starts(permit(), issued_and(["2025-05-29 renewed", "2025-05-29 inspection"]))
    == [idle_start("2025-05-29", "renewed", running)]
}

test "a start on the day of a stop is dismissed, running or not, and even if it's a restart too" {
  provision = each(permit(), restarted_by(["renewed"]))
  earlier = each("2025-01-15 called", "2025-01-15 completed")
  history = issued_and([earlier, "2025-02-01 renewed", "2025-02-01 completed"])
  expect periods(provision, history) == kept_for_good()
  expect idle_starts(provision, history) == [idle_start("2025-02-01", "renewed", stopped)]
}

test "each start that didn't count is named, once" {
  provision = permit([CaseClock { ..lapse_clock(), starts: ["issued", "renewed", "issued"] }])
  expect idle_starts(provision, issued_and(["2025-03-01 renewed", "2025-03-01 issued"]))
    == ["issued", "renewed"].map(event => idle_start("2025-03-01", event, running))
}

test "no start is dismissed on a day that begins a run" {
  day = each("2025-07-01", "2025-08-28")
  history = issued_and([extended, "{day} revoked", "{day} issued", "{day} renewed"])
  expect idle_starts(permit(), history).is_empty()
}

test "two starts on a day that begins a run have one reason, which names the first listed" {
  (first, second) = each(("issued", "renewed"), ("renewed", "issued"))
  provision = permit([CaseClock { ..lapse_clock(), starts: [first, second] }])
  expect clock_reasons(provision, issued_and(["2024-12-01 renewed"])) == [
    "2024-12-01: {first} starts the clock lapsed, which is due to run out on 2025-05-30",
    "2025-05-30: the clock lapsed runs out",
  ]
}
