// The rules as their author writes them. editions.stet gives these types to callers.
import time { Date }
import ./terms/dates { span_end }
import ./terms/sunsets { is_named_by }
import ./watch { is_listed_by }

// One thing that has had several editions, such as a price or a safety standard.
pub data Provision {
  name: Text,
  // The event whose date selects a case's edition. Only its first occurrence does.
  trigger: Text,
  // These may be in any order.
  editions: List<Edition>,
  clocks: List<CaseClock> = [],
}

// An edition is in force from its effective date until the next edition's, when it's replaced.
pub data Edition { name: Text, effective: Date, transition: Transition = Transition {} }

// Says how a case can lose an edition. With nothing listed, it keeps the edition for good.
pub data Transition {
  // The earliest one that applies moves the case to the edition that's then in force.
  sunsets: List<Sunset> = [],
  opt_ins: List<OptIn> = [],
  forfeitures: List<Forfeiture> = [],
}

// The old edition stops governing on the deadline, or when it's replaced if that's later.
pub data Sunset {
  deadline: Deadline,
  // The sunset doesn't apply to a case that had this event on any day before the deadline. It
  // can't be the event that the deadline counts from.
  unless: Text? = none,
  // The days on which the deadline's event and the `unless` event count. The sunset itself may fall
  // later. With no window, they count throughout the history.
  window: Window? = none,
}

// Returns the events that it names: the deadline's, and then the `unless` event.
pub fn Sunset.events(self) -> List<Text> {
  claim every event: Text { result.has(event) == is_named_by(self, event) }

  var names = List<Text>()
  if @deadline is :after(event, _) { names.push(event) }
  if @unless is some(event) { names.push(event) }
  names
}

// Whether its events count on this day, given the day that its edition is replaced.
pub fn Sunset.is_open(self, day: Date, replaced: Date?) -> Bool {
  window = @window else return true
  window.includes(day, replaced)
}

pub type Deadline =
  // The day that the next edition takes effect.
  | replacement
  | on(Date)
  // This counts from the event's first occurrence, within the sunset's window if it has one. Until
  // there is one, there's no deadline.
  | after(event: Text, span: Span)

pub type Span = days(Size) | months(Size)

// An event by which a case chooses to move to the edition in force. If it comes before the old
// edition is replaced, the case moves when that happens.
pub data OptIn { event: Text, window: Window = Window {} }

// An event that ends a case's grandfathered status. From that day the edition in force governs,
// and so does each later one as it takes effect.
pub data Forfeiture {
  event: Text,
  window: Window = Window {},
  // Any one of these cures it. With none, it's final.
  reinstatements: List<Reinstatement> = [],
}

// An event that cures a forfeiture. Once every forfeiture is cured, the case stands from that day
// on where it would have without them.
pub data Reinstatement {
  event: Text,
  // How long after the forfeiture it may come, including the last day. By default, there's no
  // limit.
  within: Span? = none,
}

pub fn Reinstatement.is_in_time(self, forfeited: Date, day: Date) -> Bool {
  limit = @within else return true
  last_day = limit.end_from(forfeited) else return true
  day <= last_day
}

// A time limit that a case's events start, move and stop. Running out counts as an event with the
// clock's name, for this provision alone. The name Clock would hide Stet's port from callers.
pub data CaseClock {
  name: Text,
  span: Span,
  // These begin a run, if there isn't one. Its date is that day plus the span.
  starts: List<Text>,
  // These move a run's date to that day plus the span, if that's later.
  restarts: List<Text> = [],
  // These end a run without its running out.
  stops: List<Text> = [],
  extensions: List<Extension> = [],
  // These take back every extension that a run has had, though those still count against a limit.
  revocations: List<Text> = [],
  pauses: List<Pause> = [],
}

// An event that adds a span to a running clock's date.
pub data Extension {
  event: Text,
  span: Span,
  // How many times it may be used in one run. By default, there's no limit.
  limit: Size? = none,
}

// The days from one event up to the other don't count. The first is paused, and the last isn't.
pub data Pause { begins: Text, ends: Text }

// Returns the events that it lists, in any role.
pub fn CaseClock.events(self) -> List<Text> {
  claim every event: Text { result.has(event) == is_listed_by(self, event) }

  extending = @extensions.map(extension => extension.event)
  pausing = @pauses.map(pause => pause.begins) + @pauses.map(pause => pause.ends)

  // The package's own proof doesn't need this step, but a caller's release does.
  prove (every extension in @extensions { extending.has(extension.event) })
    and every pause in @pauses { pausing.has(pause.begins) and pausing.has(pause.ends) }
  @starts + @restarts + @stops + extending + @revocations + pausing
}

// The days on which an event counts, including both ends. Without `from`, it opens on the day that
// the edition is replaced, since until then there's no grandfathered status to give up.
pub data Window { from: Date? = none, through: Date? = none }

// Returns the window's first day, given the day that its edition is replaced.
pub fn Window.opens(self, replaced: Date?) -> Date? { @from else replaced }

pub fn Window.includes(self, day: Date, replaced: Date?) -> Bool {
  @opens(replaced) is some(first) and first <= day and day <= (@through else day)
}

// Whether it closes before it opens.
pub fn Window.is_empty(self, replaced: Date?) -> Bool {
  @opens(replaced) is some(first) and @through is some(last) and last < first
}

// Returns the event of each opt-in and forfeiture, with its window.
pub fn Transition.windows(self) -> List<(Text, Window)> {
  @opt_ins.map(opt_in => (opt_in.event, opt_in.window))
    + @forfeitures.map(forfeiture => (forfeiture.event, forfeiture.window))
}

// Returns none if the span runs past the year 9999, and so never ends. A month that's too short
// gives its last day.
pub fn Span.end_from(self, start: Date) -> Date? {
  claim result == span_end(self, start)

  match self {
    :days(count) => start.plus_days(count)
    :months(count) => start.plus_months(count)
  }
}
