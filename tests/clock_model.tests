// A slow, plain reading of the rules for clocks, which model.tests lives through a day at a time.
// It keeps a run's date, where the package keeps the days left. At a revocation, it works that out
// again from the run's start.
import editions { CaseClock, ClockState, ClockStep, Extension, Flaw, Pause, Span }
import time { Date }

pub data ModelClock {
  clock: CaseClock,
  // This is none while it isn't running.
  date: Date? = none,
  // The position of each extension that this run has had, once for each use.
  used: List<Int> = [],
  open: List<Pause> = [],
  // What has moved this run's date, in order, apart from the extensions that were revoked.
  moves: List<Move> = [],
}

// A start or a restart has the date that it gives.
type Move = start_or_restart(Date) | paused_day | extension

// Applies a day, all but its delay. `names` has the events that were recorded on it.
pub fn ModelClock.live(edit self, day: Date, names: [Text]) -> List<ClockStep> {
  var steps = List<ClockStep>()
  if @date == day {
    @date = none
    steps.push(:ran_out)
  }

  before = copy @open
  @open = @clock.pauses.filter(pause => {
    (begins, ends) = (names.has(pause.begins), names.has(pause.ends))
    if before.has(pause) { begins or not ends } else { begins and not ends }
  })

  if @date is not none and before.is_empty() and @open.first() is some(pause) {
    steps.push(:paused(pause.begins, @state(day)))
  } else if @date is not none and @open.is_empty() and before.first() is some(pause) {
    steps.push(:resumed(pause.ends, @state(day)))
  }

  fresh = plus(day, @clock.span)
  start = @clock.starts.first_where(each => names.has(each))
  if @clock.stops.first_where(each => names.has(each)) is some(event) {
    if @date is not none { steps.push(:stopped(event)) }
    @date = none
  } else if @date is none and start is some(event) {
    steps.push(@start(event, day))
  } else if @date is some(date)
      and @clock.restarts.first_where(each => names.has(each)) is some(event) {
    if fresh > date { @date = fresh }
    @moves.push(:start_or_restart(fresh))
    steps.push(:restarted(event, @state(day)))
  }

  if @clock.revocations.first_where(each => names.has(each)) is some(event) {
    steps.push(@revoke(event, day))
  }

  for at, extension in copy @clock.extensions {
    if names.has(extension.event) { steps.push(@extend(at, extension, day)) }
  }

  if @date is some(date) and date <= day {
    @date = none
    steps.push(:ran_out)
    if start is some(event) { steps.push(@start(event, day)) }
  }

  if steps.any(step => step is :started(_, _)) { return steps }
  has_restarted = steps.any(step => step is :restarted(_, _))
  for event in @clock.starts {
    if not names.has(event) or (has_restarted and @clock.restarts.has(event)) { continue }
    steps.push_unique(if @date is none { :blocked_by_stop(event) } else { :already_running(event) })
  }

  steps
}

fn ModelClock.start(edit self, event: Str, day: Date) -> ClockStep {
  fresh = plus(day, @clock.span)
  @date = fresh
  @used = []
  @moves = [:start_or_restart(fresh)]
  :started(event, @state(day))
}

fn ModelClock.revoke(edit self, event: Str, day: Date) -> ClockStep {
  if @date is none or not @moves.has(:extension) { return :nothing_to_revoke(event) }
  @moves.retain(move => move is not :extension)
  :start_or_restart(first) = @moves[0] else panic("a run begins with its start")
  var date = first
  for move in @moves {
    date = if move is :start_or_restart(fresh) { max(date, fresh) } else { plus(date, :days(1)) }
  }

  @date = date
  :revoked(event, @state(day))
}

fn ModelClock.extend(edit self, at: Int, extension: Extension, day: Date) -> ClockStep {
  date = @date else return :nothing_to_extend(extension)
  if extension.limit == @used.count(each => each == at) { return :over_limit(extension) }
  @used.push(at)
  @moves.push(:extension)
  @date = plus(date, extension.span)
  :extended(extension, @state(day))
}

pub fn ModelClock.delay(edit self) {
  if @open.size > 0 and @date is some(date) {
    @date = plus(date, :days(1))
    @moves.push(:paused_day)
  }
}

// Returns its state on this day, before the delay.
pub fn ModelClock.state(self, day: Date) -> ClockState {
  date = @date else return :not_running
  if date <= day { return :already_come(date) }
  if @open.is_empty() { :due(date) } else { :paused(date.day_number() - day.day_number()) }
}

pub fn plus(date: Date, span: Span) -> Date {
  later = match span {
    :days(count) => date.plus_days(count)
    :months(count) => date.plus_months(count)
  }

  later else panic("the model's spans end within the calendar")
}

pub fn clock_lists(clock: CaseClock, name: Str) -> Bool {
  [clock.starts, clock.restarts, clock.stops, clock.revocations].any(role => role.has(name))
    or clock.extensions.any(each => each.event == name)
    or clock.pauses.any(each => each.begins == name or each.ends == name)
}

// Returns everything for which a provision with these clocks could be refused.
pub fn clock_flaws(clocks: [CaseClock]) -> List<Flaw> {
  var flaws = List<Flaw>()
  for clock in clocks {
    name = clock.name
    if clocks.count(other => other.name == name) > 1 { flaws.push(:duplicate_clock(name)) }
    if clock.span == :days(0) or clock.span == :months(0) { flaws.push(:zero_span(name)) }
    if clock.starts.size == 0 { flaws.push(:no_start(name)) }
    for event in clock.stops {
      if clock.starts.has(event) { flaws.push(:starts_and_stops(name, event)) }
    }

    for pause in clock.pauses {
      if pause.begins == pause.ends { flaws.push(:pause_ends_itself(name, pause.ends)) }
    }

    for other in clocks {
      if clock_lists(clock, other.name) { flaws.push(:names_a_clock(name, other.name)) }
    }
  }

  flaws
}
