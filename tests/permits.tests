// The permit that the tests of clocks share.
import editions {
  CaseClock, Edition, Extension, Forfeiture, Pause, Provision, Reinstatement, Transition, Window,
}
import ./helpers { edition }

pub fn lapse_clock() -> CaseClock {
  CaseClock {
    name: "lapsed",
    span: :days(180),
    starts: ["issued", "renewed"],
    restarts: ["inspection"],
    stops: ["completed"],
    extensions: [Extension { event: "extended", span: :days(90), limit: 2 }],
    pauses: [
      Pause { begins: "appealed", ends: "decided" },
      Pause { begins: "frozen", ends: "thawed" },
    ],
  }
}

pub fn lost_by_lapse(window: Window = Window {}) -> Transition {
  cure = Reinstatement { event: "renewed", within: :days(30) }
  Transition { forfeitures: [Forfeiture { event: "lapsed", window, reinstatements: [cure] }] }
}

// Editions A and B take effect at the start of 2020 and 2025.
pub fn permit(clocks: [CaseClock] = [lapse_clock()], a: Transition = lost_by_lapse()) -> Provision {
  Provision {
    name: "permit",
    trigger: "applied",
    editions: [Edition { ..edition("A", "2020-01-01"), transition: a }, edition("B", "2025-01-01")],
    clocks,
  }
}
