import editions { Event, Forfeiture, Provision, Rulebook, Sunset, Transition }
import ./helpers { date, events }
import ./prices { price_with, signed_up }

fn customers_listed_on(day: Str) -> List<Text> {
  price = price_with(Transition {
    sunsets: [Sunset { deadline: :on(date("2027-01-01")) }],
    forfeitures: [Forfeiture { event: "sold" }],
  })

  support = Provision { ..price_with(Transition {}), name: "support", trigger: "upgraded" }
  var cases = Map<Text, List<Event>>()
  cases["ann"] = events([signed_up, "2022-01-01 upgraded"])
  cases["bob"] = events([signed_up, "2024-06-01 sold"])
  cases["cho"] = events(["2025-01-01 signed_up"])
  cases["dev"] = []
  Rulebook.new([price, support]).still_relying(cases, date(day)).map(each => "{each}")
}

test "nobody relies on an old edition before one is replaced" {
  expect customers_listed_on("2023-12-31").is_empty()
}

test "a case is listed for each provision, and a later forfeiture doesn't hide it" {
  expect customers_listed_on("2024-05-31") == [
    "ann relies on A of price, due to sunset on 2027-01-01",
    "ann relies on A of support, with no sunset due",
    "bob relies on A of price, due to sunset on 2027-01-01",
  ]
}

test "cases leave the list by forfeiture or sunset, and join it as editions are replaced" {
  expect customers_listed_on("2027-01-01") == [
    "ann relies on A of support, with no sunset due",
    "cho relies on B of price, with no sunset due",
  ]
}
