// Tries random rules and histories. They use few names and days, so that clauses often collide.
import editions {
  Deadline, Edition, Event, Forfeiture, OptIn, Provision, Reinstatement, Rulebook, Span, Sunset,
  Transition, Window,
}
import random { Rng }
import time { Date }
import ./helpers { date }
import ./model { model_course }

data World { provision: Provision, rulebook: Rulebook, history: List<Event> }

// Everything that a world schedules falls on these days.
fn calendar() -> List<Date> { date("2024-01-20").through(date("2024-03-15")) }

fn some_day(edit rng: Rng) -> Date { calendar()[rng.below(20)] }

fn some_name(edit rng: Rng) -> Text { ["trigger", "p", "q", "r", "s"][rng.below(5)] }

fn some_span(edit rng: Rng) -> Span {
  if rng.below(4) == 0 { :months(rng.below(2)) } else { :days(rng.below(8)) }
}

fn some_window(edit rng: Rng) -> Window {
  Window {
    from: if rng.below(3) == 0 { some_day(edit rng) } else { none },
    through: if rng.below(6) == 0 { some_day(edit rng) } else { none },
  }
}

fn some_sunset(edit rng: Rng) -> Sunset {
  deadline: Deadline = match rng.below(5) {
    0 => :replacement
    1 | 2 => :on(some_day(edit rng))
    else => :after(some_name(edit rng), some_span(edit rng))
  }

  Sunset { deadline, unless: if rng.below(2) == 0 { some_name(edit rng) } else { none } }
}

fn some_forfeiture(edit rng: Rng) -> Forfeiture {
  event = some_name(edit rng)
  reinstatements = List.filled_by(rng.below(3), _ => Reinstatement {
    event: some_name(edit rng),
    within: if rng.below(3) > 0 { some_span(edit rng) } else { none },
  })

  Forfeiture {
    event,
    window: some_window(edit rng),
    reinstatements: reinstatements.filter(each => each.event != event),
  }
}

fn some_transition(edit rng: Rng) -> Transition {
  Transition {
    sunsets: List.filled_by(rng.below(3), _ => some_sunset(edit rng)),
    opt_ins: List.filled_by(rng.below(2), _ => OptIn {
      event: some_name(edit rng),
      window: some_window(edit rng),
    }),
    forfeitures: List.filled_by(rng.below(3), _ => some_forfeiture(edit rng)),
  }
}

fn some_world(seed: Int) -> World {
  var rng = random.new(u64(seed))
  loop {
    editions = List.filled_by(1 + rng.below(4), at => Edition {
      name: "E{at}",
      effective: some_day(edit rng),
      transition: some_transition(edit rng),
    })

    // Ties and empty windows are refused, so those are drawn again.
    provision = Provision { name: "price", trigger: "trigger", editions }
    rulebook = Rulebook.new([provision]) catch _ { continue }
    history = List.filled_by(rng.below(25), _ => Event {
      name: some_name(edit rng),
      date: some_day(edit rng),
    })

    return World { provision, rulebook, history }
  }
}

const worlds = 1500

test "rulings and timelines agree with the model on every day, reasons and all" {
  set_time_limit(120s)
  for seed in 0..worlds {
    world = some_world(seed)
    expected = model_course(world.provision, world.history, calendar())
    timeline = world.rulebook.timelines(world.history)[0]
    expect (seed, timeline.reasons) == (seed, expected.reasons)
    for at, day in calendar() {
      expect (seed, day, timeline.on(day)) == (seed, day, expected.answers[at])
      ruling = world.rulebook.decide(world.history, day)[0]
      expect (seed, day, ruling.governing) == (seed, day, expected.answers[at])

      // The timeline knows the later events and the ruling doesn't, yet they reason alike.
      expect (seed, ruling.reasons) == (seed, timeline.reasons.filter(reason => reason.date <= day))
    }
  }
}

test "a sunset is the day that the model moves the case, if nothing more happens" {
  set_time_limit(120s)
  for seed in 0..worlds {
    world = some_world(seed)
    now = 5 + seed % 20
    day = calendar()[now]
    known = world.history.filter(event => event.date <= day)
    expected = model_course(world.provision, known, calendar()).answers
    is_grandfathered = expected[now]?.status == :grandfathered
    change = expected[now..].find_where(answer => answer != expected[now])
    sunset = if is_grandfathered { change.map(offset => calendar()[now + offset]) } else { none }
    expect (seed, world.rulebook.decide(world.history, day)[0].sunset) == (seed, sunset)

    listed = world.rulebook.still_relying(Map.of_pairs([("case", world.history)]), day)
    expect listed.size == if is_grandfathered { 1 } else { 0 }
    expect listed.all(each => each.edition == expected[now]?.edition and each.sunset == sunset)
  }
}

test "the order of events and editions makes no difference, and nor do repeats" {
  set_time_limit(120s)
  for seed in 0..worlds {
    world = some_world(seed)
    var history = world.history + world.history, rng = random.new(u64(seed))
    rng.shuffle(edit history)
    reversed =
      Rulebook.new([Provision { ..world.provision, editions: world.provision.editions.reversed() }])
    expect "{reversed.timelines(history)[0]}" == "{world.rulebook.timelines(world.history)[0]}"
  }
}

test "each period differs from the last, and begins with a reason" {
  set_time_limit(120s)
  for seed in 0..worlds {
    world = some_world(seed)
    timeline = world.rulebook.timelines(world.history)[0]
    expect timeline.reasons.map(reason => reason.date).is_sorted()
    for at, period in timeline.periods {
      expect timeline.reasons.any(reason => reason.date == period.from)
      expect at == 0 or timeline.periods[at - 1].governing != period.governing
    }
  }
}

test "the worlds reach the rare kinds of reason" {
  set_time_limit(120s)
  var text = ""
  for seed in 0..worlds {
    world = some_world(seed)
    text.add("{world.rulebook.timelines(world.history)[0]}")
  }

  for words in ["is waived", "with effect when", "too late", "still stands", "is reinstated"] {
    expect (words, text.count(words) >= 20) == (words, true)
  }
}
