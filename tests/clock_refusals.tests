import editions { CaseClock, Extension, InvalidRules, Pause, Provision, Rulebook, Span }
import ./helpers { events, refusal }
import ./permits { issued_and, lapse_clock, permit }

test "a clock needs a span and a start" {
  span = each(Span.months(0), Span.days(0))
  expect refusal([permit([CaseClock { ..lapse_clock(), span }])])
    == "permit: the clock lapsed has a span of zero"
  expect refusal([permit([CaseClock { ..lapse_clock(), starts: [] }])])
    == "permit: nothing starts the clock lapsed"
}

test "two clocks can share a name only in different provisions" {
  twin = CaseClock { name: "lapsed", span: :days(1), starts: ["opened"] }
  expect refusal([permit([lapse_clock(), twin])]) == "permit: two clocks are named lapsed"
  _ = Rulebook.new([permit(), Provision { ..permit([twin]), name: "fee" }])
}

test "an event can't both start and stop a clock" {
  clock = CaseClock { ..lapse_clock(), stops: ["completed", "issued"] }
  expect refusal([permit([clock])]) == "permit: issued both starts and stops the clock lapsed"
  expect Rulebook.new([permit([clock])]) fails InvalidRules {
    provision: "permit",
    flaw: :starts_and_stops("lapsed", "issued"),
  }
}

test "a pause needs two different events" {
  clock = CaseClock { ..lapse_clock(), pauses: [Pause { begins: "appealed", ends: "appealed" }] }
  expect refusal([permit([clock])])
    == "permit: appealed both begins and ends a pause of the clock lapsed"
}

test "a clock can't list its own name, in any role" {
  clock = each(
    CaseClock { ..lapse_clock(), starts: ["lapsed"] },
    CaseClock { ..lapse_clock(), restarts: ["lapsed"] },
    CaseClock { ..lapse_clock(), stops: ["lapsed"] },
    CaseClock { ..lapse_clock(), extensions: [Extension { event: "lapsed", span: :days(1) }] },
    CaseClock { ..lapse_clock(), revocations: ["lapsed"] },
    CaseClock { ..lapse_clock(), pauses: [Pause { begins: "lapsed", ends: "thawed" }] },
    CaseClock { ..lapse_clock(), pauses: [Pause { begins: "frozen", ends: "lapsed" }] },
  )

  expect refusal([permit([clock])])
    == "permit: the clock lapsed lists lapsed, which is a clock's name"
}

test "a clock can't list another's name, unless that's in another provision" {
  second = CaseClock { name: "void", span: :days(30), starts: ["lapsed"] }
  expect refusal([permit(each([lapse_clock(), second], [second, lapse_clock()]))])
    == "permit: the clock void lists lapsed, which is a clock's name"
  _ = Rulebook.new([permit(), Provision { ..permit([second]), name: "fee" }])
}

test "a revocation can't have another clock's name" {
  second = CaseClock { name: "void", span: :days(30), starts: ["closed"], revocations: ["lapsed"] }
  expect Rulebook.new([permit([lapse_clock(), second])]) fails InvalidRules {
    provision: "permit",
    flaw: :names_a_clock("void", "lapsed"),
  }
}

test "an event may have several other roles, and an extension may be idle" {
  clock = each(
    CaseClock { ..lapse_clock(), restarts: ["issued", "completed", "extended", "decided"] },
    CaseClock { ..lapse_clock(), extensions: [Extension { event: "x", span: :days(0), limit: 0 }] },
  )

  expect refusal([permit([clock])]) == "accepted"
}

test "a clock's name and events aren't unknown" {
  history = events([
    "2024-02-01 applied",
    "2024-12-01 issued",
    "2025-01-01 thawed",
    "2025-01-02 lapsed",
    "2025-01-03 inspektion",
  ])

  expect Rulebook.new([permit()]).unknown_events(history) == ["inspektion"]

  // Here no clause names the clock.
  renamed = CaseClock { ..lapse_clock(), name: "inspektion" }
  expect Rulebook.new([permit([renamed])]).unknown_events(history).is_empty()
}

test "a revocation isn't unknown" {
  history = events(issued_and(["2025-02-01 revoked", "2025-02-02 revokd"]))
  expect Rulebook.new([permit()]).unknown_events(history) == ["revokd"]
}
