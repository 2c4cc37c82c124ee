import editions { Edition, Event, Provision, Rulebook, Transition }
import time { Date }

// This selects edition A of `price_with`.
pub const signed_up = "2021-03-01 signed_up"

pub fn date(text: Str) -> Date { Date.read(text) else panic("{text} isn't a date") }

pub fn edition(name: Str, effective: Str) -> Edition {
  Edition { name, effective: date(effective) }
}

pub fn price(editions: [Edition]) -> Provision {
  Provision { name: "price", trigger: "signed_up", editions }
}

// Editions A, B and C take effect at the start of 2020, 2024 and 2026.
pub fn price_with(a: Transition, b: Transition = Transition {}) -> Provision {
  price([
    Edition { ..edition("A", "2020-01-01"), transition: a },
    Edition { ..edition("B", "2024-01-01"), transition: b },
    edition("C", "2026-01-01"),
  ])
}

// Reads events that are written as "2021-03-01 signed_up".
pub fn events(lines: [Str]) -> List<Event> {
  lines.map(line => {
    (day, name) = line.cut(' ')
    Event { name: name else panic("{line} has no name"), date: date(day) }
  })
}

// Returns the ruling as its reader would see it.
pub fn explained(provision: Provision, history: [Str], day: Str) -> Text {
  "{Rulebook.new([provision]).decide(events(history), date(day))[0]}"
}

// Returns just the edition and the status, as in "A (grandfathered)".
pub fn answer(provision: Provision, history: [Str], day: Str) -> Text {
  rulings = Rulebook.new([provision]).decide(events(history), date(day))
  "{rulings[0].governing else return "none"}"
}
