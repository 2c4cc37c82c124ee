// Compares the package with the model, on random rules and histories.
import editions { Due, Event, Provision, Reliance, Rulebook }
import random
import time { Date }
import ./model { Course, model_course, model_flaws, model_mentions }
import ./worlds { Kind, World, some_draft, some_world }

test "rulings and timelines agree with the model on every day, reasons and all" {
  set_time_limit(120s)
  kind = each(Kind.all)
  for seed in kind.seeds() {
    world = some_world(kind, seed)
    courses = world.provisions.map(each => model_course(each, world.history, world.calendar))
    timelines = world.rulebook.timelines(world.history)
    expect timelines.map(each => each.provision) == world.provisions.map(each => each.name)
    for which, course in courses {
      expect (seed, timelines[which].reasons) == (seed, course.reasons)
      expect (seed, world.calendar.map(day => timelines[which].on(day))) == (seed, course.answers)
    }

    for day in world.ruling_days {
      rulings = world.rulebook.decide(world.history, day)
      expect rulings.map(each => each.provision) == world.provisions.map(each => each.name)
      for which, course in courses {
        expect (seed, day, rulings[which].governing) == (seed, day, course.answers[world.find(day)])
        expect (seed, day, rulings[which].reasons)
          == (seed, day, course.reasons.filter(reason => reason.date <= day))
        expect (seed, day, rulings[which].clocks.map(clock => clock.state))
          == (seed, day, course.states[world.find(day)])
      }
    }
  }
}

fn World.find(self, day: Date) -> Int { day.day_number() - @calendar[0].day_number() }

fn World.day_to_list(self, seed: Int) -> Date { @ruling_days[(5 + seed % 20) % @ruling_days.size] }

// Returns the model's entry in the list of cases on old editions, if it has one.
fn World.reliance(self, case: Str, provision: Provision, history: [Event], day: Date) -> Reliance? {
  known = history.filter(event => event.date <= day)
  course = model_course(provision, known, @calendar)
  answers = course.answers
  now = @find(day)
  governing = try answers[now]
  if governing.status is not :grandfathered { return none }
  change = answers[now..].find_where(answer => answer != governing)
  due = change.map(offset => {
    move_on(course, @calendar[now + offset], answers[now + offset]?.status == :forfeited)
  })

  // With no clocks, every due date is a sunset, as it was before there were any.
  sunset = if provision.clocks.is_empty() or due?.cause == :sunset { due?.date } else { none }
  Reliance { case, provision: provision.name, edition: governing.edition, due, sunset }
}

// Returns the first thing that the model found on this day that takes an edition away.
fn move_on(course: Course, date: Date, is_forfeited: Bool) -> Due {
  for reason in course.reasons.filter(each => each.date == date) {
    match reason.finding {
      :sunset(_, _, _, countdown) => return Due { date, cause: :sunset, countdown }
      :forfeited(_, _) if is_forfeited => return Due { date, cause: :forfeiture }
      :opted_in(_, _) => return Due { date, cause: :opt_in }
      else => {}
    }
  }

  panic("the case moved on {date} for no reason")
}

test "a due date is the day that the model moves the case, if nothing more happens" {
  set_time_limit(120s)
  kind = each(Kind.all)
  for seed in kind.seeds() {
    world = some_world(kind, seed)
    day = world.day_to_list(seed)
    cases: Map<Text, List<Event>> =
      Map.of_pairs([("zoe", world.history), ("al", some_world(kind, seed + 1).history)])
    var expected = List<Reliance>()
    for case, history in cases {
      entries = world.provisions.map(provision => world.reliance(case, provision, history, day))
      rulings = world.rulebook.decide(history, day)
      expect (seed, rulings.map(ruling => (ruling.due, ruling.sunset)))
        == (seed, entries.map(entry => (entry?.due, entry?.sunset)))
      expected += entries.filter_map(entry => entry)
    }

    expect (seed, world.rulebook.still_relying(cases, day)) == (seed, expected)
  }
}

fn printed(rulebook: Rulebook, history: [Event]) -> Text {
  rulebook.timelines(history).map(timeline => "{timeline}").join("\n")
}

test "the order of events and editions makes no difference, and nor do repeats" {
  set_time_limit(120s)
  kind = each(Kind.all)
  for seed in kind.seeds() {
    world = some_world(kind, seed)
    var history = world.history + world.history, rng = random.new(u64(seed))
    rng.shuffle(edit history)
    reversed =
      world.provisions.map(each => Provision { ..each, editions: each.editions.reversed() })
    expect printed(Rulebook.new(reversed), history) == printed(world.rulebook, world.history)
  }
}

test "each period differs from the last, and begins with a reason" {
  set_time_limit(120s)
  kind = each(Kind.all)
  for seed in kind.seeds() {
    world = some_world(kind, seed)
    for timeline in world.rulebook.timelines(world.history) {
      expect timeline.reasons.map(reason => reason.date).is_sorted()
      for at, period in timeline.periods {
        expect timeline.reasons.any(reason => reason.date == period.from)
        expect at == 0 or timeline.periods[at - 1].governing != period.governing
      }
    }
  }
}

test "rules are refused exactly when they have a flaw, and the refusal names one" {
  kind = each(Kind.all)
  for seed in kind.seeds() {
    draft = some_draft(kind, seed)
    flaws = model_flaws(draft)
    _ = Rulebook.new([draft]) catch e {
      expect (seed, e.provision, flaws.has(e.flaw)) == (seed, "price", true)
      continue
    }

    expect (seed, flaws) == (seed, [])
  }
}

test "the unknown events are those that no provision mentions, and they have no effect" {
  set_time_limit(120s)
  kind = each(Kind.weeks, Kind.clocks, Kind.revocations)
  for seed in kind.seeds() {
    world = some_world(kind, seed)
    var unknown = List<Text>()
    for event in world.history {
      if not world.provisions.any(each => model_mentions(each, event.name)) {
        unknown.push_unique(event.name)
      }
    }

    expect (seed, world.rulebook.unknown_events(world.history)) == (seed, unknown)
    known = world.history.filter(event => not unknown.has(event.name))
    expect printed(world.rulebook, known) == printed(world.rulebook, world.history)
  }
}

test "the worlds reach the rare kinds of reason" {
  set_time_limit(120s)
  kind = each(Kind.weeks, Kind.years)
  var text = ""
  for seed in kind.seeds() {
    world = some_world(kind, seed)
    text.add(printed(world.rulebook, world.history))
  }

  for words in [
    "is waived", "with effect when", "too late", "still stands", "is reinstated", "months after",
    "under one clause", "count for a sunset", "in that window",
  ] {
    expect (words, text.count(words) >= 20) == (words, true)
  }
}

test "the worlds with clocks reach each kind of step and of due date" {
  set_time_limit(120s)
  var text = ""
  for kind in [Kind.clocks, Kind.revocations] {
    for seed in kind.seeds() {
      world = some_world(kind, seed)
      for ruling in world.rulebook.decide(world.history, world.day_to_list(seed)) {
        text.add("{ruling}")
      }
    }
  }

  for words in [
    " restarts ", " adds 1 month", "over its limit", "isn't running", " pauses ", " resumes ",
    " stops ", "runs out", "which is paused", "due to sunset", "due to opt in", "due to forfeit",
    " revokes ", "nothing to revoke", "is running", "has a stop",
  ] {
    expect (words, text.count(words) >= 20) == (words, true)
  }
}
