import editions { Edition, Provision }
import time { Date }

pub fn date(text: Str) -> Date { Date.read(text) else panic("{text} isn't a date") }

pub fn edition(name: Str, effective: Str) -> Edition {
  Edition { name, effective: date(effective) }
}

pub fn price(editions: [Edition]) -> Provision {
  Provision { name: "price", trigger: "signed_up", editions }
}
