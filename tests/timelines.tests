import editions { Forfeiture, Governing, Period, Provision, Reinstatement, Sunset, Transition }
import ./helpers { date, timeline_of }
import ./prices { price_with, signed_up }

fn until_2027() -> Provision {
  price_with(Transition {
    sunsets: [Sunset { deadline: :on(date("2027-01-01")) }],
    forfeitures: [
      Forfeiture { event: "lapsed", reinstatements: [Reinstatement { event: "paid" }] },
    ],
  })
}

test "a timeline shows each period with its reasons, and what's still to come" {
  expect "{timeline_of(until_2027(), [signed_up, "2024-06-01 lapsed", "2024-06-20 paid"])}" == """
    price
      from 2021-03-01: A (current)
        2021-03-01: signed_up selects A, the edition in force
      from 2024-01-01: A (grandfathered)
        2024-01-01: B takes effect
        2024-01-01: the case is grandfathered on A
      from 2024-06-01: B (after forfeiture)
        2024-06-01: lapsed forfeits the right to stay on A
      from 2024-06-20: A (grandfathered)
        2024-06-20: paid cures the forfeiture by lapsed on 2024-06-01
        2024-06-20: the case is reinstated
        2024-06-20: the case is grandfathered on A
        2026-01-01: C takes effect
      from 2027-01-01: C (current)
        2027-01-01: A sunsets by its deadline of 2027-01-01, and gives way to C
    """
}

test "each period ends where the next begins, and the last has no end" {
  timeline = timeline_of(until_2027(), ["2025-01-01 signed_up"])
  current = Governing { edition: "B", status: :current }
  kept = Governing { edition: "B", status: :grandfathered }
  expect timeline.periods == [
    Period { from: date("2025-01-01"), until: date("2026-01-01"), governing: current },
    Period { from: date("2026-01-01"), until: none, governing: kept },
  ]

  days = ["2024-12-31", "2025-01-01", "2025-12-31", "2026-01-01", "9999-12-31"]
  expect days.map(day => timeline.on(date(day))) == [none, current, current, kept, kept]
}

test "a forfeiture that's cured on its own day makes no period" {
  timeline = timeline_of(until_2027(), [signed_up, "2024-06-01 lapsed", "2024-06-01 paid"])
  expect timeline.periods == timeline_of(until_2027(), [signed_up]).periods
}

test "a case with no trigger has no periods" {
  expect timeline_of(until_2027(), ["2024-06-01 lapsed"]).periods.is_empty()
  expect "{timeline_of(until_2027(), [])}" == "price: no edition governs yet"
}

test "a trigger that's older than the provision is shown under the first period" {
  expect "{timeline_of(until_2027(), ["2015-06-01 signed_up"])}".starts_with("""
    price
      from 2020-01-01: A (current)
        2015-06-01: signed_up comes before any edition is in force
        2020-01-01: A takes effect, and applies as the first edition
    """)
}
