// The price that the tests without clocks share.
import editions { Edition, Provision, Sunset, Transition, Window }
import ./helpers { edition }

// This selects edition A of `price_with`.
pub const signed_up = "2021-03-01 signed_up"

pub fn price(editions: [Edition]) -> Provision {
  Provision { name: "price", trigger: "signed_up", editions }
}

// Editions A, B and C take effect at the start of 2020, 2024 and 2026.
pub fn price_with(a: Transition, b: Transition = Transition {}) -> Provision {
  price([
    Edition { ..edition("A", "2020-01-01"), transition: a },
    Edition { ..edition("B", "2024-01-01"), transition: b },
    edition("C", "2026-01-01"),
  ])
}

pub fn notice_sunset(window: Window? = Window {}) -> Sunset {
  Sunset { deadline: :after("notice", :days(90)), window }
}
