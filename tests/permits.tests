// The permit that the tests of clocks share.
import editions {
  CaseClock, ClockState, Edition, Extension, Forfeiture, Pause, Provision, Reinstatement, Sunset,
  Transition, Window,
}
import ./helpers { date, edition }

pub fn lapse_clock() -> CaseClock {
  CaseClock {
    name: "lapsed",
    span: :days(180),
    starts: ["issued", "renewed"],
    restarts: ["inspection"],
    stops: ["completed"],
    extensions: [Extension { event: "extended", span: :days(90), limit: 2 }],
    revocations: ["revoked"],
    pauses: [
      Pause { begins: "appealed", ends: "decided" },
      Pause { begins: "frozen", ends: "thawed" },
    ],
  }
}

pub fn lost_by_lapse(window: Window = Window {}) -> Transition {
  cure = Reinstatement { event: "renewed", within: :days(30) }
  Transition { forfeitures: [Forfeiture { event: "lapsed", window, reinstatements: [cure] }] }
}

// Editions A and B take effect at the start of 2020 and 2025.
pub fn permit(clocks: [CaseClock] = [lapse_clock()], a: Transition = lost_by_lapse()) -> Provision {
  Provision {
    name: "permit",
    trigger: "applied",
    editions: [Edition { ..edition("A", "2020-01-01"), transition: a }, edition("B", "2025-01-01")],
    clocks,
  }
}

pub fn abandonment_clock() -> CaseClock {
  CaseClock { name: "abandoned", span: :months(6), starts: ["closed"], stops: ["reopened"] }
}

// A permit whose edition A sunsets on the day that the clock abandoned runs out.
pub fn ended_by_abandonment(clock: CaseClock = abandonment_clock()) -> Provision {
  sunset = Sunset { deadline: :after("abandoned", :days(0)), window: Window {} }
  permit([clock], Transition { sunsets: [sunset] })
}

// This puts the usual history's date back from 2025-05-30 to 2025-08-28.
pub const extended = "2025-01-10 extended"

// Returns the usual history, with these events too.
pub fn issued_and(lines: [Str]) -> List<Str> { ["2024-02-01 applied", "2024-12-01 issued"] + lines }

pub fn due(day: Str) -> ClockState { :due(date(day)) }

// The periods of a case that applied as usual, and loses its edition for good on this day.
pub fn forfeits_on(day: Str) -> List<Text> { kept_for_good() + ["{day} B (after forfeiture)"] }

pub fn kept_for_good() -> List<Text> { ["2024-02-01 A (current)", "2025-01-01 A (grandfathered)"] }
