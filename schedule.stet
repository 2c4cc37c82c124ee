// Checks a provision, and puts its editions in order.
import time { Date }
import ./rules { CaseClock, Edition, Provision }
import ./terms/flaws {
  has_bad_clock, has_clash, has_dead_clause, has_flaw, has_self_waiver, waives_itself,
}

// Says why the rules were refused. Each flaw would leave an answer to a guess, or a clause
// silently without effect.
pub data InvalidRules { provision: Text, flaw: Flaw }

pub type Flaw =
  | duplicate_provision
  | no_editions
  | duplicate_edition(Text)
  | same_effective_date(Date)
  | empty_window(edition: Text, event: Text)
  // The same, for a sunset that names no event.
  | empty_sunset_window(edition: Text)
  | cures_itself(edition: Text, event: Text)
  | waives_itself(edition: Text, event: Text)
  | duplicate_clock(Text)
  | zero_span(clock: Text)
  | no_start(clock: Text)
  | starts_and_stops(clock: Text, event: Text)
  | pause_ends_itself(clock: Text, event: Text)
  // The event has the name of this clock, or of another in the provision.
  | names_a_clock(clock: Text, event: Text)

pub InvalidRules is Shown {
  fn text(self) -> Text {
    problem = match @flaw {
      :duplicate_provision => "another provision has the same name"
      :no_editions => "it has no editions"
      :duplicate_edition(name) => "two editions are named {name}"
      :same_effective_date(date) => "two editions take effect on {date}"
      :empty_window(edition, event) => "in {edition}, the window for {event} closes before it opens"
      :empty_sunset_window(edition) => "in {edition}, a sunset's window closes before it opens"
      :cures_itself(edition, event) => "in {edition}, {event} cures the forfeiture that it causes"
      :waives_itself(edition, event) => "in {edition}, {event} waives the sunset that it starts"
      :duplicate_clock(name) => "two clocks are named {name}"
      :zero_span(clock) => "the clock {clock} has a span of zero"
      :no_start(clock) => "nothing starts the clock {clock}"
      :starts_and_stops(clock, event) => "{event} both starts and stops the clock {clock}"
      :pause_ends_itself(clock, event) =>
        "{event} both begins and ends a pause of the clock {clock}"
      :names_a_clock(clock, event) => "the clock {clock} lists {event}, which is a clock's name"
    }

    "{@provision}: {problem}"
  }
}

// A provision that has been checked. Code refers to an edition by its position in `editions`.
pub type Schedule {
  pub readonly name: Text,
  pub readonly trigger: Text,
  pub readonly editions: List<Edition>,
  pub readonly clocks: List<CaseClock>,
} where editions.size > 0
  claim every i in 0..@editions.size {
    every j in 0..i {
      @editions[j].effective < @editions[i].effective and @editions[j].name != @editions[i].name
    }
  }
  claim not has_bad_clock(@clocks)

pub fn Schedule.new(provision: Provision) -> Schedule {
  claim if succeeds { result.is_made_from(provision) } else { has_flaw(provision) }
  claim if succeeds { not has_self_waiver(provision.editions) }

  editions = provision.editions.sorted_by(edition => edition.effective)
  if editions.is_empty() {
    fail InvalidRules { provision: provision.name, flaw: :no_editions }
  }

  if find_clash(editions) is some(flaw) { fail InvalidRules { provision: provision.name, flaw } }

  clocks = provision.clocks
  if find_bad_clock(clocks) is some(flaw) { fail InvalidRules { provision: provision.name, flaw } }

  schedule = Schedule { name: provision.name, trigger: provision.trigger, editions, clocks }
  for at, edition in schedule.editions {
    invariant not has_self_waiver(schedule.editions[..at])

    if find_dead_clause(edition, schedule.replaced(at)) is some(flaw) {
      proof dead_in_any_order(edition, schedule.editions, provision.editions)
      fail InvalidRules { provision: provision.name, flaw }
    }
  }

  schedule
}

proof fn dead_in_any_order(edition: Edition, a: [Edition], b: [Edition]) {
  require is_permutation(a, b), has_dead_clause(edition, a)

  claim has_dead_clause(edition, b)
}

pub spec fn Schedule.is_made_from(self, provision: Provision) -> Bool {
  @name == provision.name
    and @trigger == provision.trigger
    and @clocks == provision.clocks
    and is_permutation(@editions, provision.editions)
}

// Looks for a part of an edition's transition that could never have any effect.
fn find_dead_clause(edition: Edition, replaced: Date?) -> Flaw? {
  claim if result is none {
    every sunset in edition.transition.sunsets { not waives_itself(sunset) }
  }

  for (event, window) in edition.transition.windows() {
    if window.is_empty(replaced) { return :empty_window(edition.name, event) }
  }

  for forfeiture in edition.transition.forfeitures {
    if forfeiture.reinstatements.any(each => each.event == forfeiture.event) {
      return :cures_itself(edition.name, forfeiture.event)
    }
  }

  for sunset in edition.transition.sunsets {
    if sunset.deadline is :after(event, _) and sunset.unless == event {
      return :waives_itself(edition.name, event)
    }

    if sunset.window is some(window) and window.is_empty(replaced) {
      if sunset.events().first() is some(event) { return :empty_window(edition.name, event) }
      return :empty_sunset_window(edition.name)
    }
  }

  none
}

// Looks for two editions with the same name or date, in a list that's sorted by date.
fn find_clash(editions: [Edition]) -> Flaw? {
  claim if result is none {
    every i in 0..editions.size {
      (i == 0 or editions[i - 1].effective != editions[i].effective)
        and every j in 0..i { editions[j].name != editions[i].name }
    }
  }

  claim result is none or has_clash(editions)

  var names = Set<Text>()
  for at, edition in editions {
    invariant every name in names {
      any done in 0..at { editions[done].name == name }
    }

    if names.has(edition.name) { return :duplicate_edition(edition.name) }
    if at > 0 and editions[at - 1].effective == edition.effective {
      return :same_effective_date(edition.effective)
    }

    names.add(edition.name)
  }

  none
}

fn find_bad_clock(clocks: [CaseClock]) -> Flaw? {
  claim (result is not none) == has_bad_clock(clocks)

  var names = Set<Text>()
  for at, clock in clocks {
    invariant every name: Text {
      names.has(name) == any done in 0..at { clocks[done].name == name }
    }

    invariant every i in 0..at {
      every j in 0..i { clocks[j].name != clocks[i].name }
    }

    if not names.add(clock.name) { return :duplicate_clock(clock.name) }
  }

  for clock in clocks {
    if find_clock_flaw(clock, names) is some(flaw) { return flaw }
  }

  none
}

fn find_clock_flaw(clock: CaseClock, clock_names: Set<Text>) -> Flaw? {
  if clock.span is :days(0) | :months(0) { return :zero_span(clock.name) }
  if clock.starts.is_empty() { return :no_start(clock.name) }
  stops = Set.of(clock.stops)
  if clock.starts.first_where(each => stops.has(each)) is some(event) {
    return :starts_and_stops(clock.name, event)
  }

  if clock.pauses.first_where(each => each.begins == each.ends) is some(pause) {
    return :pause_ends_itself(clock.name, pause.begins)
  }

  events = clock.events()
  :names_a_clock(clock.name, try events.first_where(each => clock_names.has(each)))
}

// Returns the position of the newest edition that has taken effect by this day.
pub fn Schedule.in_force(self, day: Date) -> Size? {
  claim (result is none) == @editions.all(edition => day < edition.effective)
  claim if result is some(at) {
    at < @editions.size
      and @editions[at].effective <= day
      and every later in at + 1..@editions.size { day < @editions[later].effective }
  }

  Size.of(@editions.partition_point(edition => edition.effective <= day) - 1)
}

// Returns the day that this edition is replaced, or none if it's the newest.
pub fn Schedule.replaced(self, edition: Size) -> Date? { @editions.get(edition + 1)?.effective }

// Returns every event that the provision names.
pub fn Schedule.event_names(self) -> Set<Text> {
  var names = Set<Text>()
  names.add(@trigger)
  for edition in @editions {
    for sunset in edition.transition.sunsets { names.extend(sunset.events()) }
    for opt_in in edition.transition.opt_ins { names.add(opt_in.event) }
    for forfeiture in edition.transition.forfeitures {
      names.add(forfeiture.event)
      for reinstatement in forfeiture.reinstatements { names.add(reinstatement.event) }
    }
  }

  for clock in @clocks {
    names.add(clock.name)
    names.extend(clock.events())
  }

  names
}
