// Runs one clock through one case's history.
import time { Date, days_between }
import ./history { Event, History }
import ./reason { ClockState, ClockStep, Reason }
import ./rules { CaseClock, Span }

// What a clock has done up to and including some day, and where that leaves it.
pub data Course { run_outs: List<Event>, reasons: List<Reason>, state: ClockState }

pub fn follow(clock: CaseClock, history: History, through: Date) -> Course {
  var run_outs = List<Event>(), reasons = List<Reason>()
  days = days_to_visit(clock, history, through)
  var timer = Timer { clock, today: days[0], open: List.filled(clock.pauses.size, false) }
  for day in days {
    if timer.today < day and timer.wait_until(day) is some(date) {
      run_outs.push(Event { name: clock.name, date })
      reasons.push(Reason { date, finding: :clock(clock.name, :ran_out) })
    }

    for step in timer.apply_events(history) {
      reasons.push(Reason { date: day, finding: :clock(clock.name, step) })
    }
  }

  Course { run_outs, reasons, state: timer.state() }
}

// Returns the days before `through` that have one of the clock's events, in order, and then that.
fn days_to_visit(clock: CaseClock, history: History, through: Date) -> List<Date> {
  var days = Set.of(clock.events()).keys().flat_map(name => history.dates_of(name))
  days.retain(day => day < through)
  days.push(through)
  days.sort()
  days.dedup()
  days
}

data Run {
  // The days from today to the run's date, or none if a span took that past the year 9999.
  left: Size?,
  // How often each extension that has a limit has been used.
  uses: List<Size>,
}

type Timer {
  clock: read CaseClock,
  today: Date,
  // Whether each of the clock's pauses has begun and not ended.
  open: List<Bool>,
  run: Run? = none,
}

fn Timer.is_paused(self) -> Bool { @open.has(true) }

fn Timer.state(self) -> ClockState {
  run = @run else return :not_running
  left = run.left else return :never_due
  if @is_paused() { return :paused(left) }
  :due(@today.plus_days(left) else return :never_due)
}

// Moves on to a later day, over days that have none of the clock's events. Returns the day that it
// ran out, if it did.
fn Timer.wait_until(edit self, day: Date) -> Date? {
  since = replace(edit @today, day)

  // Each paused day puts the date back by one, so the days left stay the same.
  if @is_paused() { return none }
  edit run = @run else return none
  left = try run.left
  passed = days_between(since, day)
  if passed < left {
    run.left = left - passed
    return none
  }

  @run = none
  since.plus_days(left)
}

// Applies today's events, and returns what they did.
fn Timer.apply_events(edit self, history: History) -> List<ClockStep> {
  var steps = List<ClockStep>()
  @pause_or_resume(history, edit steps)
  @stop_or_start(history, edit steps)
  for at in 0..@clock.extensions.size { @extend(at, history, edit steps) }
  steps
}

fn Timer.pause_or_resume(edit self, history: History, edit steps: List<ClockStep>) {
  was_paused = @is_paused()
  var cause: Text? = none
  for at, pause in @clock.pauses {
    begins = history.has(pause.begins, @today)
    if begins == history.has(pause.ends, @today) or begins == @open[at] { continue }
    @open[at] = begins
    if cause is none {
      cause = if begins { pause.begins } else { pause.ends }
    }
  }

  if @run is not none and @is_paused() != was_paused and cause is some(event) {
    steps.push(if was_paused { :resumed(event, @state()) } else { :paused(event, @state()) })
  }
}

fn Timer.stop_or_start(edit self, history: History, edit steps: List<ClockStep>) {
  if history.any_of(@clock.stops, @today) is some(event) {
    if @run.take() is not none { steps.push(:stopped(event)) }
  } else if edit @run is some(run) {
    event = history.any_of(@clock.restarts, @today) else return
    run.left = longer(run.left, days_in(@clock.span, @today))
    steps.push(:restarted(event, @state()))
  } else if history.any_of(@clock.starts, @today) is some(event) {
    @run = Run { left: days_in(@clock.span, @today), uses: List.filled(@clock.extensions.size, 0) }
    steps.push(:started(event, @state()))
  }
}

fn Timer.extend(edit self, at: Size, history: History, edit steps: List<ClockStep>) {
  extension = @clock.extensions[at]
  if not history.has(extension.event, @today) { return }
  edit run = @run else return steps.push(:nothing_to_extend(extension))
  if extension.limit is some(limit) {
    if run.uses[at] >= limit { return steps.push(:over_limit(extension)) }
    run.uses[at] += 1
  }

  run.left = extended(run.left, extension.span, @today)
  steps.push(:extended(extension, @state()))
}

// The span counts from the run's date, since the length of a month depends on that.
fn extended(left: Size?, span: Span, today: Date) -> Size? {
  due = try today.plus_days(try left)
  days_between(today, try span.end_from(due))
}

// Returns none if the span runs past the year 9999, and so never ends.
fn days_in(span: Span, start: Date) -> Size? { days_between(start, try span.end_from(start)) }

fn longer(a: Size?, b: Size?) -> Size? { max(try a, try b) }
