// A hosting company has changed its price and its support terms. This shows where its customers
// stand.
import editions {
  Edition, Event, Forfeiture, OptIn, Provision, Reinstatement, Rulebook, Sunset, Transition,
}
import time { Date }

fn date(text: Str) -> Date { Date.read(text) else panic("{text} isn't a date") }

// Early customers keep the launch price until July 2027. They lose it if they sell the account, or
// if a payment lapses and isn't made good within 30 days.
fn price() -> Provision {
  transition = Transition {
    sunsets: [Sunset { deadline: :on(date("2027-07-01")) }],
    forfeitures: [
      Forfeiture { event: "account_sold" },
      Forfeiture {
        event: "lapsed",
        reinstatements: [Reinstatement { event: "paid_arrears", within: :days(30) }],
      },
    ],
  }

  Provision {
    name: "price",
    trigger: "signed_up",
    editions: [
      Edition { name: "v1", effective: date("2020-01-01"), transition },
      Edition { name: "v2", effective: date("2025-01-01") },
    ],
  }
}

// Whoever bought support by phone keeps it, unless they choose to switch.
fn support() -> Provision {
  transition = Transition { opt_ins: [OptIn { event: "chose_chat" }] }
  Provision {
    name: "support",
    trigger: "bought_support",
    editions: [
      Edition { name: "v1", effective: date("2020-01-01"), transition },
      Edition { name: "v2", effective: date("2026-01-01") },
    ],
  }
}

fn customers() -> Map<Text, List<Event>> {
  log = [
    ("Ann", "2021-03-01", "signed_up"),
    ("Ann", "2021-03-01", "bought_support"),
    ("Bob", "2022-08-15", "signed_up"),
    ("Bob", "2023-02-01", "bought_support"),
    ("Cho", "2025-04-10", "signed_up"),
    ("Ann", "2025-06-01", "lapsed"),
    ("Ann", "2025-06-20", "paid_arrears"),
    ("Bob", "2025-09-01", "lapsed"),
    ("Bob", "2025-11-05", "paid_arrears"),
    ("Ann", "2026-02-01", "chose_chat"),
  ]

  var histories = Map<Text, List<Event>>()
  for (customer, day, name) in log {
    histories.get_or_insert(customer, []).push(Event { name, date: date(day) })
  }

  histories
}

fn main() {
  rulebook = Rulebook.new([price(), support()])
  cases = customers()
  today = date("2027-01-07")

  Console.print("Bob's terms on {today}")
  for ruling in rulebook.decide(cases["Bob"], today) { Console.print("{ruling}") }

  Console.print("\nAnn's timeline")
  for timeline in rulebook.timelines(cases["Ann"]) { Console.print("{timeline}") }

  Console.print("\nStill on an old edition")
  for reliance in rulebook.still_relying(cases, today) { Console.print("{reliance}") }
}
