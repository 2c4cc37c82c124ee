// Draws random rules and histories. They use few names and days, so that clauses often collide.
import editions {
  CaseClock, Deadline, Edition, Event, Extension, Forfeiture, OptIn, Pause, Provision,
  Reinstatement, Rulebook, Span, Sunset, Transition, Window,
}
import random { Rng }
import time { Date }
import ./helpers { date }
import ./model { model_flaws }

// The kinds of world. Those with clocks last for months, and only the last kind has revocations.
// The model lives through each day, so there are fewer of the worlds that last for years. Worlds
// with revocations have their own seeds, so that they repeat none of the others with clocks.
pub table Kind | count: Size | first_seed: Size | has_clocks: Bool | last_day: Str {
  weeks        | 1500        | 0                | false            | "2024-03-15"
  years        | 1000        | 0                | false            | "2033-09-30"
  clocks       | 1500        | 0                | true             | "2024-09-30"
  revocations  | 500         | 1500             | true             | "2024-09-30"
}

pub fn Kind.seeds(self) -> List<Int> { List.filled_by(@count, at => @first_seed + at) }

pub data World {
  provisions: List<Provision>,
  rulebook: Rulebook,
  history: List<Event>,
  // Everything that the world schedules falls on these days, which are consecutive.
  calendar: List<Date>,
  // The days to ask for a ruling on.
  ruling_days: List<Date>,
}

// The dates in rules and histories are drawn from `dates`.
data Dice { rng: Rng, kind: Kind, dates: List<Date> }

fn Dice.below(edit self, limit: Size) -> Size { @rng.below(limit) }

fn Dice.day(edit self) -> Date { @dates[@below(@dates.size)] }

const clock_names: List<Text> = ["x", "y", "z"]

fn Dice.plain_name(edit self) -> Text { ["trigger", "p", "q", "r", "s"][@below(5)] }

// Where there are clocks, most clauses name one.
fn Dice.name(edit self) -> Text {
  if @kind.has_clocks and @below(3) > 0 { clock_names[@below(3)] } else { @plain_name() }
}

// Clocks have more names to draw from, or most would be stopped before they ran out. This is seldom
// a clock's own name.
fn Dice.clock_event(edit self) -> Text {
  match @below(60) {
    0 => clock_names[@below(3)]
    1..=24 => ["t", "u", "v"][@below(3)]
    else => @plain_name()
  }
}

fn Dice.event(edit self) -> Event {
  Event { name: if @kind.has_clocks { @clock_event() } else { @name() }, date: @day() }
}

fn Dice.span(edit self) -> Span {
  match @kind {
    :weeks | :clocks | :revocations => if @below(4) == 0 {
      :months(@below(2))
    } else {
      :days(@below(8))
    }
    :years => if @below(4) > 0 {
      :months(6 * @below(11))
    } else {
      :days(365 * @below(5) + @below(3))
    }
  }
}

fn Dice.window(edit self) -> Window {
  Window {
    from: if @below(3) == 0 { @day() } else { none },
    through: if @below(6) == 0 { @day() } else { none },
  }
}

fn Dice.sunset(edit self) -> Sunset {
  deadline: Deadline = match @below(5) {
    0 => :replacement
    1 | 2 => :on(@day())
    else => :after(@name(), @span())
  }

  var unless: Text? = if @below(2) == 0 { @name() } else { none }
  is_careless = @below(4) == 0
  if deadline is :after(event, _) and unless == event and not is_careless { unless = none }
  Sunset { deadline, unless, window: if @below(2) == 0 { @window() } else { none } }
}

fn Dice.forfeiture(edit self) -> Forfeiture {
  event = @name()
  is_careless = @below(10) == 0
  reinstatements = List.filled_by(@below(4), _ => Reinstatement {
    event: @name(),
    within: if @below(3) > 0 { @span() } else { none },
  })

  Forfeiture {
    event,
    window: @window(),
    reinstatements: reinstatements.filter(each => each.event != event or is_careless),
  }
}

// Opt-ins are the rarest clause, or few cases would stay on an old edition for long.
fn Dice.transition(edit self) -> Transition {
  opt_in_count = [0, 0, 0, 1, 1, 2, 3][@below(7)]
  Transition {
    sunsets: List.filled_by(@below(4), _ => @sunset()),
    opt_ins: List.filled_by(opt_in_count, _ => OptIn { event: @name(), window: @window() }),
    forfeitures: List.filled_by(@below(4), _ => @forfeiture()),
  }
}

// Only a few days can be added without a limit, so that every run ends within the calendar.
fn Dice.extension(edit self) -> Extension {
  event = @clock_event()
  if @below(3) == 0 { return Extension { event, span: :days(@below(4)) } }
  Extension { event, span: @span(), limit: @below(3) }
}

fn Dice.clock(edit self, name: Str) -> CaseClock {
  CaseClock {
    name: if @below(20) == 0 { "x" } else { name },
    span: if @below(4) == 0 { :months(min(@below(10), 1)) } else { :days(@below(20)) },
    starts: List.filled_by(min(@below(10), 1 + @below(2)), _ => @clock_event()),
    restarts: List.filled_by(@below(3), _ => @clock_event()),
    stops: List.filled_by([0, 0, 1, 2][@below(4)], _ => @clock_event()),
    extensions: List.filled_by(@below(3), _ => @extension()),
    revocations: if @kind is :revocations {
      List.filled_by(@below(3), _ => @clock_event())
    } else {
      []
    },
    pauses: List.filled_by(@below(3), _ => Pause { begins: @clock_event(), ends: @clock_event() }),
  }
}

// Provisions share the names of their editions and events, so that a mix-up between them shows.
// A draft may have any flaw.
fn Dice.draft(edit self, name: Str, edition_count: Size, clock_count: Size) -> Provision {
  trigger: Text = if @below(3) > 0 { "trigger" } else { @name() }
  editions = List.filled_by(edition_count, at => Edition {
    name: "E{if @below(20) == 0 { 0 } else { at }}",
    effective: if @kind.has_clocks { @dates[@below(12)] } else { @day() },
    transition: @transition(),
  })

  clocks = List.filled_by(clock_count, at => @clock(clock_names[at]))
  Provision { name, trigger, editions, clocks }
}

// The model says which drafts to draw again, so that a wrong refusal can't hide a kind of rule.
fn Dice.provision(edit self, name: Str) -> Provision {
  edition_count = 1 + @below(4)
  clock_count = @clock_count()
  loop {
    draft = @draft(name, edition_count, clock_count)
    if model_flaws(draft).is_empty() { return draft }
  }
}

fn Dice.clock_count(edit self) -> Size {
  if @kind.has_clocks { @below(4) } else { 0 }
}

fn Dice.new(kind: Kind, seed: Int) -> Dice {
  Dice { rng: random.new(u64(seed)), kind, dates: dates_for(kind) }
}

// Over years, the dates are at the ends of February and August, so that spans often end on an
// event's day or beside it, and in a short month.
fn dates_for(kind: Kind) -> List<Date> {
  if kind is :weeks { return date("2024-01-20").through(date("2024-02-08")) }
  if kind.has_clocks { return date("2024-01-20").through(date("2024-03-05")) }
  [2024, 2025, 2026, 2027, 2028].flat_map(year => {
    date("{year}-02-28").through(date("{year}-03-01")) + [date("{year}-08-31")]
  })
}

pub fn some_draft(kind: Kind, seed: Int) -> Provision {
  var dice = Dice.new(kind, seed)
  dice.draft("price", seed % 5, dice.clock_count())
}

pub fn some_world(kind: Kind, seed: Int) -> World {
  var dice = Dice.new(kind, seed)
  provisions = List.filled_by(1 + dice.below(3), at => dice.provision(["price", "area", "tax"][at]))
  var history = List.filled_by(dice.below(25), _ => dice.event())

  // An early trigger and early editions leave many cases grandfathered while their clocks run.
  if kind.has_clocks and dice.below(5) > 0 {
    history.push(Event { name: "trigger", date: dice.dates[dice.below(5)] })
  }

  calendar = date("2024-01-20").through(date(kind.last_day))
  World {
    provisions,
    rulebook: Rulebook.new(provisions) catch e { panic("{e}") },
    history,
    calendar,
    ruling_days: match kind {
      :weeks => calendar
      :clocks | :revocations => calendar[..60]
      :years => dice.dates
    },
  }
}
