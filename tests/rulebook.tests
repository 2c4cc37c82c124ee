import editions {
  Event, Forfeiture, InvalidRules, OptIn, Reinstatement, Rulebook, Span, Sunset, Transition, Window,
}
import ./helpers { date, edition, events, refusal }
import ./permits { issued_and }
import ./prices { price, price_with }

test "editions may be listed in any order" {
  expect refusal([price([edition("B", "2024-01-01"), edition("A", "2020-01-01")])]) == "accepted"
}

test "a rulebook with no provisions has no answers, and knows no event" {
  rulebook = Rulebook.new([])
  history = events(issued_and([]))
  cases: Map<Text, List<Event>> = Map.of_pairs([("Ann", history)])
  expect rulebook.decide(history, date("2026-01-01")).is_empty()
  expect rulebook.timelines(history).is_empty()
  expect rulebook.still_relying(cases, date("2026-01-01")).is_empty()
  expect rulebook.unknown_events(history) == ["applied", "issued"]
}

test "a provision needs an edition" {
  expect Rulebook.new([price([])]) fails InvalidRules { provision: "price", flaw: :no_editions }
  expect refusal([price([])]) == "price: it has no editions"
}

test "two editions can't take effect on one day" {
  tied = [edition("A", "2020-01-01"), edition("B", "2024-01-01"), edition("C", "2020-01-01")]
  expect refusal([price(tied)]) == "price: two editions take effect on 2020-01-01"
}

test "two editions can't share a name" {
  twins = [edition("A", "2020-01-01"), edition("B", "2024-01-01"), edition("A", "2026-01-01")]
  expect refusal([price(twins)]) == "price: two editions are named A"
}

test "two provisions can't share a name" {
  provision = price([edition("A", "2020-01-01")])
  expect refusal([provision, provision]) == "price: another provision has the same name"
}

test "the refusal of a clause names its edition and its event" {
  closed = OptIn { event: "accepted", window: Window { through: date("2023-12-31") } }
  expect refusal([price_with(Transition { opt_ins: [closed] })])
    == "price: in A, the window for accepted closes before it opens"

  circular = Forfeiture { event: "lapsed", reinstatements: [Reinstatement { event: "lapsed" }] }
  expect refusal([price_with(Transition {}, Transition { forfeitures: [circular] })])
    == "price: in B, lapsed cures the forfeiture that it causes"
}

test "a sunset can't be waived by the event that starts it, whatever its span or window" {
  span = each(Span.days(180), Span.days(0), Span.months(6))
  window: Window? = each(none, Window {}, Window { through: date("2025-12-31") })
  circular = Sunset { deadline: :after("inspection", span), unless: "inspection", window }
  provision = price_with(Transition {}, Transition { sunsets: [circular] })
  expect Rulebook.new([provision]) fails InvalidRules {
    provision: "price",
    flaw: :waives_itself("B", "inspection"),
  }

  expect refusal([provision]) == "price: in B, inspection waives the sunset that it starts"
}

fn refusal_in_b(sunset: Sunset) -> Text {
  refusal([price_with(Transition {}, Transition { sunsets: [sunset] })])
}

test "a sunset's window can't close before it opens" {
  window = each(
    Window { through: date("2025-12-31") },
    Window { from: date("2027-01-02"), through: date("2027-01-01") },
  )

  expect refusal_in_b(Sunset { deadline: :after("notice", :days(90)), window })
    == "price: in B, the window for notice closes before it opens"
  expect refusal_in_b(Sunset { deadline: :on(date("2028-01-01")), unless: "elected", window })
    == "price: in B, the window for elected closes before it opens"
  expect refusal_in_b(Sunset { deadline: :replacement, window })
    == "price: in B, a sunset's window closes before it opens"
}

test "a sunset whose window is only idle is accepted" {
  sunset = each(
    Sunset { deadline: :replacement, window: Window {} },
    Sunset { deadline: :replacement, unless: "elected", window: Window {} },
    Sunset {
      deadline: :after("notice", :days(90)),
      window: Window { from: date("2019-01-01"), through: date("2019-01-01") },
    },
  )

  expect refusal_in_b(sunset) == "accepted"
}

test "an event may start one sunset and waive another" {
  sunsets: List<Sunset> = [
    Sunset { deadline: :after("inspection", :days(180)), unless: "repair" },
    Sunset { deadline: :on(date("2025-01-01")), unless: "inspection" },
  ]

  expect refusal([price_with(Transition { sunsets })]) == "accepted"
}

test "an event that no clause mentions is reported" {
  provision = price_with(
    Transition {},
    Transition {
      sunsets: [Sunset { deadline: :after("permit", :days(9)), unless: "built" }],
      opt_ins: [OptIn { event: "accepted" }],
      forfeitures: [
        Forfeiture { event: "lapsed", reinstatements: [Reinstatement { event: "paid" }] },
      ],
    },
  )

  names = ["signed_up", "permit", "built", "lasped", "accepted", "lapsed", "paid", "Paid", "lasped"]
  lines = names.map(name => "2025-01-01 {name}")
  expect Rulebook.new([provision]).unknown_events(events(lines.map(line => line[..])))
    == ["lasped", "Paid"]
}
