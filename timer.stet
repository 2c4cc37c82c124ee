// Runs one clock through one case's history. `Timer.apply_day` has the order of a day's events.
import time { Date, days_between, epoch_day }
import ./history { Event, History }
import ./reason { ClockState, ClockStep, Reason }
import ./rules { CaseClock, Span }
import ./terms/dates { first_day, is_zero }
import ./truth { is_true_step }
import ./watch as defined {
  Watch, date_with, has_come, has_time_left, idle_at_first, is_listed_by, number_after,
  over_quiet_days, span_ends_later,
}

// What a clock has done up to and including some day, and where that leaves it.
pub data Course { run_outs: List<Event>, reasons: List<Reason>, state: ClockState }

pub fn follow(clock: CaseClock, history: History, through: Date) -> Course {
  spec watch = Watch { clock, events: history.events }

  proved require not is_zero(clock.span)

  claim result.is_exact(watch, through)

  var course = Course { run_outs: [], reasons: [], state: :not_running }
  days = days_to_visit(clock, history, through)
  var timer = Timer { clock, today: days[0], open: List.filled(clock.pauses.size, false) }
  proof idle_at_first(watch, days[0])
  prove every day: Date { days[0] < day or not watch.runs_out(day) } by {
    if day <= days[0] { idle_at_first(watch, day) }
  }

  for at, day in days {
    invariant timer.clock == clock and timer.today == days[max(at - 1, 0)]
    invariant if at == 0 { timer.is_ready(watch) } else { timer.is_done(watch) }
    invariant are_run_outs(course.run_outs, watch, timer.today)
    invariant are_true(course.reasons, watch)

    if at > 0 and timer.wait_until(day, proof_only(watch)) is some(date) {
      course.record(clock.name, date, [:ran_out])
    }

    course.record(clock.name, day, timer.apply_day(history))
  }

  course.state = timer.state()
  course
}

// Gives each of a day's steps its reason. Running out is an event too, for the clauses to go by.
fn Course.record(edit self, name: Str, date: Date, take steps: List<ClockStep>) {
  spec added = (old steps).map(step => Reason { date, finding: :clock(name, step) })

  claim @reasons == old @reasons + added
  claim @run_outs
    == if (old steps).has(:ran_out) {
      old @run_outs + [Event { name, date }]
    } else {
      old @run_outs
    }

  if steps.has(:ran_out) { @run_outs.push(Event { name, date }) }
  for step in take steps { @reasons.push(Reason { date, finding: :clock(name, step) }) }
}

// Returns the days before `through` that have one of the clock's events, in order, and then that.
fn days_to_visit(clock: CaseClock, history: History, through: Date) -> List<Date> {
  claim result.size > 0 and result[result.size - 1] == through
  claim every i in 0..result.size {
    every j in 0..i { result[j] < result[i] }
  }

  claim every day: Date {
    through < day or result.has(day) or Watch { clock, events: history.events }.is_quiet(day)
  }

  var days = List<Date>()
  names = Set.of(clock.events()).keys()
  for at, name in names {
    invariant every done in 0..at {
      every event in history.events { event.name != names[done] or days.has(event.date) }
    }

    days += history.dates_of(name)
  }

  prove every name: Text { not is_listed_by(clock, name) or names.has(name) }
  prove every event in history.events {
    if is_listed_by(clock, event.name) { days.has(event.date) }
  }

  days.retain(day => day < through)
  days.push(through)
  days.sort()
  days.dedup()
  days
}

// This is negative for a date that has passed. The limit is the most that `days_between` returns.
type DaysLeft = Int where it <= 7_000_000

data Run {
  // The days from today to the run's date, or none if a span took that past the year 9999. Only a
  // revocation can take it below 1, and then only until that day's events are in.
  left: DaysLeft?,
  // The same, had the run had no extensions. This date may have passed.
  unextended: DaysLeft?,
  // Whether it has had an extension that hasn't been revoked.
  is_extended: Bool = false,
  // How often each extension that has a limit has been used.
  uses: List<Size>,
}

type Timer {
  clock: read CaseClock,
  today: Date,
  // Whether each of the clock's pauses has begun and not ended.
  open: List<Bool>,
  run: Run? = none,
}
  claim @open.size == @clock.pauses.size and not is_zero(@clock.span)
  claim if @run is some(run) {
    run.uses.size == @clock.extensions.size
      and not is_before_calendar(@today, run.left)
      and not is_before_calendar(@today, run.unextended)
  }

fn Timer.is_paused(self) -> Bool { @open.has(true) }

fn Timer.state(self) -> ClockState {
  run = @run else return :not_running
  left = run.left else return :never_due
  if left > 0 and @is_paused() { return :paused(left) }
  date = @today.plus_days(left) else return :never_due
  if left > 0 { :due(date) } else { :already_come(date) }
}

// Moves on to the beginning of a later day, over days that have none of the clock's events. Returns
// the day that it ran out, if it did, which may be that later day itself.
fn Timer.wait_until(edit self, day: Date, watch: ProofOnly<Watch>) -> Date? {
  spec start = old @today

  proved require @is_done(watch) and @today < day
  proved require every between: Date { not (@today < between < day) or watch.is_quiet(between) }

  claim @clock == old @clock and @today == day and @is_ready(watch)
  claim every date: Date {
    (result == date) == (start < date <= day and has_come(watch.overnight(date), date))
  }

  claim every date: Date { not (start < date < day and watch.is_cut_short(date)) }

  proof has_time_left(watch, start)
  proof over_quiet_days(watch, start, day)
  prove every date: Date {
    if start < date <= day {
      has_come(watch.overnight(date), date)
        == (not @is_paused() and @run?.left == epoch_day(date) - epoch_day(start))
    }
  } by {
    over_quiet_days(watch, start, date)
  }

  since = replace(edit @today, day)

  // Each paused day puts the date back by one, so the days left stay the same.
  if @is_paused() { return none }
  edit run = @run else return none
  passed = days_between(since, day)
  if run.unextended is some(days) { run.unextended = days - passed }
  left = try run.left
  if passed < left {
    run.left = left - passed
    return none
  }

  @run = none
  since.plus_days(left)
}

// Applies today's events, and returns what they did. A run whose date is today has already ended,
// in `wait_until`, which also counts the paused days.
fn Timer.apply_day(edit self, history: History) -> List<ClockStep> {
  spec watch = (old self).watch(history)

  proved require @is_ready(watch)

  claim @clock == old @clock and @today == old @today and @is_done(watch)
  claim all_true(result, watch, @today)
  claim if watch.is_cut_short(@today) { result.has(:ran_out) }

  var steps = List<ClockStep>()
  @pause_or_resume(history, edit steps)
  has_stop = @stop(history, edit steps)
  @restart(history, edit steps)

  // Starts that can begin a run do so now, in time for today's extensions. Any others wait until
  // last, since a revocation may yet run the clock out and make way for them.
  can_start = @run is none and not has_stop
  if can_start { @apply_starts(has_stop, history, edit steps) }
  @revoke(history, edit steps)
  @apply_extensions(history, edit steps)
  @run_out_if_no_time_left(edit steps)
  proof has_time_left(watch, @today)
  if not can_start { @apply_starts(has_stop, history, edit steps) }
  steps
}

fn Timer.pause_or_resume(edit self, history: History, edit steps: List<ClockStep>) {
  spec watch = (old self).watch(history)

  proved require @is_ready(watch)

  claim identical(self, Timer { ..old self, open: @open }) and @has_pauses_of(watch)
  claim if all_true(old steps, watch, @today) { all_true(steps, watch, @today) }

  was_paused = @is_paused()
  var cause: Text? = none
  for at, pause in @clock.pauses {
    invariant identical(self, Timer { ..old self, open: @open })
    invariant every i, each in @clock.pauses {
      @open[i] == if i < at { watch.is_open(each, @today) } else { watch.was_open(each, @today) }
    }

    invariant if cause is some(event) {
      watch.has(event, @today) and any each in @clock.pauses {
        watch.is_open(each, @today) != watch.was_open(each, @today)
          and event == if watch.is_open(each, @today) { each.begins } else { each.ends }
      }
    }

    begins = history.has(pause.begins, @today)
    if begins == history.has(pause.ends, @today) or begins == @open[at] { continue }
    @open[at] = begins
    if cause is none {
      cause = if begins { pause.begins } else { pause.ends }
    }
  }

  if @run is not none and @is_paused() != was_paused and cause is some(event) {
    steps.push(if was_paused { :resumed(event, @state()) } else { :paused(event, @state()) })
  }
}

// Returns whether today has a stop, even if there was no run for it to end.
fn Timer.stop(edit self, history: History, edit steps: List<ClockStep>) -> Bool {
  spec watch = (old self).watch(history)

  proved require @defined_run() == watch.morning(@today)

  claim result == watch.has_any(@clock.stops, @today)
  claim identical(self, Timer { ..old self, run: if result { none } else { old @run } })
  claim if all_true(old steps, watch, @today) { all_true(steps, watch, @today) }

  event = history.any_of(@clock.stops, @today) else return false
  if @run.take() is not none { steps.push(:stopped(event)) }
  true
}

fn Timer.restart(edit self, history: History, edit steps: List<ClockStep>) {
  spec watch = (old self).watch(history)

  proved require @has_pauses_of(watch)
  proved require @run is none
    or (@defined_run() == watch.morning(@today) and not watch.has_any(@clock.stops, @today))

  claim identical(self, Timer { ..old self, run: @run }) and (@run is none) == (old @run is none)
  claim @run is none or @defined_run() == watch.noon(@today)
  claim if all_true(old steps, watch, @today) { all_true(steps, watch, @today) }

  edit run = @run else return
  event = history.any_of(@clock.restarts, @today) else return
  fresh = days_in(@clock.span, @today)
  run.left = longer(run.left, fresh)
  run.unextended = longer(run.unextended, fresh)
  steps.push(:restarted(event, @state()))
}

// Begins a run if today has a start, or else says why each of its starts began none.
fn Timer.apply_starts(edit self, has_stop: Bool, history: History, edit steps: List<ClockStep>) {
  spec watch = (old self).watch(history)
  spec begins_run = old @run is none and not has_stop

  proved require @has_pauses_of(watch) and has_stop == watch.has_any(@clock.stops, @today)
  proved require has_stop
    or (@run is none) == (watch.morning(@today) is none or watch.is_cut_short(@today))

  claim identical(self, Timer { ..old self, run: @run })
  claim if begins_run { @defined_run() == watch.new_run(@today) } else { @run == old @run }
  claim if all_true(old steps, watch, @today) { all_true(steps, watch, @today) }
  claim if (old steps).has(:ran_out) { steps.has(:ran_out) }

  first = history.any_of(@clock.starts, @today) else return
  if @run is none and not has_stop {
    left = days_in(@clock.span, @today)
    @run = Run { left, unextended: left, uses: List.filled(@clock.extensions.size, 0) }
    return steps.push(:started(first, @state()))
  }

  // A start that has restarted the clock did count, and already has its reason.
  restarts = history.all_of(@clock.restarts, @today)
  for event in history.all_of(@clock.starts, @today).keys() {
    invariant if all_true(old steps, watch, @today) { all_true(steps, watch, @today) }

    if has_stop {
      steps.push(:blocked_by_stop(event))
    } else if not restarts.has(event) {
      steps.push(:already_running(event))
    }
  }
}

fn Timer.revoke(edit self, history: History, edit steps: List<ClockStep>) {
  spec watch = (old self).watch(history)

  proved require @has_pauses_of(watch) and @defined_run() == watch.noon(@today)

  claim identical(self, Timer { ..old self, run: @run }) and (@run is none) == (old @run is none)
  claim @defined_run() == watch.afternoon(0, @today)
  claim if all_true(old steps, watch, @today) { all_true(steps, watch, @today) }

  event = history.any_of(@clock.revocations, @today) else return
  if edit @run is some(run) and run.is_extended {
    run.left = run.unextended
    run.is_extended = false
    steps.push(:revoked(event, @state()))
  } else {
    steps.push(:nothing_to_revoke(event))
  }
}

fn Timer.apply_extensions(edit self, history: History, edit steps: List<ClockStep>) {
  spec watch = (old self).watch(history)

  proved require @has_pauses_of(watch) and @defined_run() == watch.afternoon(0, @today)
  proved require (@run is none) == (watch.noon(@today) is none)

  claim identical(self, Timer { ..old self, run: @run }) and (@run is none) == (old @run is none)
  claim @defined_run() == watch.afternoon(@clock.extensions.size, @today)
  claim if all_true(old steps, watch, @today) { all_true(steps, watch, @today) }

  for at in 0..@clock.extensions.size {
    // The run is where the definition has it after the extensions so far.
    invariant @defined_run() == watch.afternoon(at, @today)

    @extend(at, history, edit steps)
  }
}

fn Timer.extend(edit self, at: Size, history: History, edit steps: List<ClockStep>) {
  spec watch = (old self).watch(history)

  proved require at < @clock.extensions.size and @has_pauses_of(watch)
  proved require @defined_run() == watch.afternoon(at, @today)
  proved require (@run is none) == (watch.noon(@today) is none)

  claim identical(self, Timer { ..old self, run: @run }) and (@run is none) == (old @run is none)
  claim @defined_run() == watch.afternoon(at + 1, @today)
  claim if all_true(old steps, watch, @today) { all_true(steps, watch, @today) }

  prove watch.afternoon(at + 1, @today)
    == watch.after_extension(watch.afternoon(at, @today), at, @today)
  extension = @clock.extensions[at]
  if not history.has(extension.event, @today) { return }
  edit run = @run else return steps.push(:nothing_to_extend(extension))
  if extension.limit is some(limit) {
    if run.uses[at] >= limit { return steps.push(:over_limit(extension)) }
    run.uses[at] += 1
  }

  run.left = extended(run.left, extension.span, @today)
  run.is_extended = true
  steps.push(:extended(extension, @state()))
}

// Only a revocation can leave a run no time. It runs out today even if its date has passed, since
// no event changes the days before it.
fn Timer.run_out_if_no_time_left(edit self, edit steps: List<ClockStep>) {
  if @run?.left is some(left) and left <= 0 {
    @run = none
    steps.push(:ran_out)
  }
}

// The span counts from the run's date, since the length of a month depends on that.
fn extended(left: DaysLeft?, span: Span, today: Date) -> DaysLeft? {
  proved require not is_before_calendar(today, left)

  claim if result is some(days) { left is some(before) and before <= days }
  claim number_of(today, result)
    == if date_with(number_of(today, left)) is some(date) { number_after(span, date) } else { none }

  due = try today.plus_days(try left)
  proof span_ends_later(span, due)
  days_between(today, try span.end_from(due))
}

// Returns none if the span runs past the year 9999, and so never ends.
fn days_in(span: Span, start: Date) -> DaysLeft? {
  claim number_of(start, result) == number_after(span, start) and (is_zero(span) or result != 0)

  days_between(start, try span.end_from(start))
}

fn longer(a: DaysLeft?, b: DaysLeft?) -> DaysLeft? { max(try a, try b) }

// The rest is only for proofs.

// Whether it's what the definition has the clock do, up to and including this day.
pub spec fn Course.is_exact(self, watch: Watch, through: Date) -> Bool {
  are_run_outs(@run_outs, watch, through)
    and are_true(@reasons, watch)
    and watch.shows(@state, watch.evening(through), through)
}

spec fn are_run_outs(events: [Event], watch: Watch, through: Date) -> Bool {
  every event: Event {
    events.has(event)
      == (event.name == watch.clock.name and event.date <= through and watch.runs_out(event.date))
  }
}

spec fn are_true(reasons: [Reason], watch: Watch) -> Bool {
  every reason in reasons {
    reason.finding is :clock(name, step)
      and name == watch.clock.name
      and is_true_step(step, watch, reason.date)
  }
}

spec fn all_true(steps: [ClockStep], watch: Watch, day: Date) -> Bool {
  every step in steps { is_true_step(step, watch, day) }
}

spec fn Timer.watch(self, history: History) -> Watch {
  Watch { clock: @clock, events: history.events }
}

spec fn number_of(today: Date, left: Int?) -> Int? { epoch_day(today) + try left }

spec fn is_before_calendar(today: Date, left: Int?) -> Bool {
  number_of(today, left) is some(number) and number < epoch_day(first_day)
}

spec fn Timer.defined_run(self) -> defined.Run? {
  run = try @run
  defined.Run {
    due: number_of(@today, run.left),
    unextended: number_of(@today, run.unextended),
    is_extended: run.is_extended,
    uses: run.uses,
  }
}

spec fn Timer.has_pauses_of(self, watch: Watch) -> Bool {
  watch.clock == @clock
    and every i, pause in @clock.pauses { @open[i] == watch.is_open(pause, @today) }
}

// Whether it's where the definition has the clock before today's events.
spec fn Timer.is_ready(self, watch: Watch) -> Bool {
  watch.clock == @clock
    and @defined_run() == watch.morning(@today)
    and every i, pause in @clock.pauses { @open[i] == watch.was_open(pause, @today) }
}

// Whether it's there at the end of the day.
spec fn Timer.is_done(self, watch: Watch) -> Bool {
  @has_pauses_of(watch) and @defined_run() == watch.evening(@today)
}
