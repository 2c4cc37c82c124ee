// A slow, plain reading of the rules. It lives through every day in turn, sees only the events so
// far, remembers every forfeiture, and calls nothing of the package's.
import editions {
  ClockState, Countdown, Edition, Event, Finding, Flaw, Forfeiture, Governing, Provision, Reason,
  Reinstatement, Status, Sunset, Window,
}
import time { Date }
import ./clock_model { ModelClock, clock_flaws, clock_lists, plus }

// What governs on each day, the clocks' states on each day, and all the reasons.
pub data Course {
  answers: List<Governing?> = [],
  states: List<List<ClockState>> = [],
  reasons: List<Reason> = [],
}

data Loss { clause: Forfeiture, event: Event }

data Case {
  held: Edition,
  // The first day on which there was a newer edition than `held`.
  old_since: Date? = none,
  opt_in: Text? = none,
  uncured: List<Loss> = [],
  status: Status = :current,
  // What has been found today.
  findings: List<Finding> = [],
}

// What's known on a day. `past` includes the day's own events, and `names` has only those.
data Day { date: Date, newest: Edition, past: List<Event>, names: List<Text> }

// `days` has to be consecutive, and to cover the whole history.
pub fn model_course(provision: Provision, history: [Event], days: [Date]) -> Course {
  var course = Course {}, so_far: Case? = none
  var clocks = provision.clocks.map(clock => ModelClock { clock }), run_outs = List<Event>()
  trigger = provision.trigger
  for date in days {
    run_outs += course.run_clocks(edit clocks, history, date)
    past = history.filter(event => event.date <= date) + run_outs
    triggered = first_date(past, trigger)
    offered = provision.editions.filter(each => triggered is not none and each.effective <= date)
    newest = offered.max_by(each => each.effective) else {
      if triggered == date {
        course.reasons.push(Reason { date, finding: :triggered_early(trigger) })
      }

      course.answers.push(none)
      continue
    }

    var case = so_far else Case { held: newest }
    if triggered == date {
      case.findings.push(:selected(trigger, newest.name))
    } else if so_far is none {
      case.findings.push(:first_edition(newest.name))
    } else if newest.effective == date {
      case.findings.push(:took_effect(newest.name))
      case.old_since = case.old_since else date
    }

    names = past.filter(event => event.date == date).map(event => event.name)
    day = Day { date, newest, past, names }
    case.move_if_due(day)
    case.note_unseen_events(day)
    case.face_events(day)
    case.face_cures(day)
    if names.has(trigger) and triggered != date { case.findings.push(:triggered_again(trigger)) }
    course.answers.push(case.settle(day))
    for finding in replace(edit case.findings, []) { course.reasons.push(Reason { date, finding }) }
    so_far = case
  }

  course
}

// Returns an event for each clock that runs out on this day.
fn Course.run_clocks(
  edit self,
  edit clocks: List<ModelClock>,
  history: [Event],
  date: Date,
) -> List<Event> {
  var run_outs = List<Event>(), states = List<ClockState>()
  for edit each in clocks {
    name = each.clock.name
    recorded = history.filter(event => event.date == date).map(event => event.name)
    for step in each.live(date, recorded) {
      @reasons.push(Reason { date, finding: :clock(name, step) })
      if step is :ran_out { run_outs.push(Event { name, date }) }
    }

    states.push(each.state(date))
    each.delay()
  }

  @states.push(states)
  run_outs
}

fn Case.move_on(edit self, day: Day, take why: Finding) {
  @findings.push(why)
  @held = day.newest
  @old_since = none
  @opt_in = none
}

// Applies an opt-in that was made ahead of time, or else a sunset.
fn Case.move_if_due(edit self, day: Day) {
  old_since = @old_since else return
  if @opt_in is some(event) { return @move_on(day, :opted_in(event, day.newest.name)) }

  var waivers = List<Finding>()
  for sunset in copy @held.transition.sunsets {
    seen = day.past.filter(event => sees(sunset, event.date, event.date >= old_since))
    deadline = deadline_of(sunset, old_since, seen) else continue
    if day.date < deadline { continue }
    in_time = seen.filter(event => sunset.unless == event.name and event.date < deadline)
    waiver = in_time.min_by(event => event.date) else return @move_on(
      day,
      :sunset(@held.name, sunset, day.newest.name, countdown_of(sunset, seen)),
    )

    if day.date == deadline or day.date == old_since {
      waivers.push(:sunset_waived(@held.name, waiver))
    }
  }

  @findings += waivers
}

fn Case.note_unseen_events(edit self, day: Day) {
  sunsets = @held.transition.sunsets
  for event in sunsets.flat_map(each => named_by(each)) {
    naming = sunsets.filter(each => named_by(each).has(event))
    if day.names.has(event)
        and not naming.any(each => sees(each, day.date, @old_since is not none)) {
      @findings.push_unique(:outside_sunset_window(event, @held.name))
    }
  }
}

// Applies the day's forfeitures, and then its opt-ins.
fn Case.face_events(edit self, day: Day) {
  is_old = @old_since is not none
  opt_ins = @held.transition.opt_ins.filter(each => day.names.has(each.event))
  forfeitures = @held.transition.forfeitures.filter(each => day.names.has(each.event))
  chosen = opt_ins.filter(each => is_open(each.window, day.date, is_old))
  broken = forfeitures.filter(each => is_open(each.window, day.date, is_old))
  counted = chosen.map(each => each.event) + broken.map(each => each.event)
  for event in opt_ins.map(each => each.event) + forfeitures.map(each => each.event) {
    if not counted.has(event) { @findings.push_unique(:outside_window(event, @held.name)) }
  }

  for clause in broken {
    @uncured.push(Loss { clause, event: Event { name: clause.event, date: day.date } })
    @findings.push_unique(:forfeited(clause.event, @held.name))
  }

  choice = chosen.first() else return
  if is_old {
    return @move_on(day, :opted_in(choice.event, day.newest.name))
  }

  @opt_in = choice.event
  @findings.push(:opted_in_early(choice.event, @held.name))
}

fn Loss.offers(self, day: Day) -> List<Reinstatement> {
  @clause.reinstatements.filter(each => day.names.has(each.event))
}

fn Loss.cure(self, day: Day) -> Text? {
  @offers(day)
    .first_where(
      each => not (each.within is some(span) and day.date > plus(@event.date, span))
    )?.event
}

fn Case.face_cures(edit self, day: Day) {
  left = @uncured.filter(loss => loss.cure(day) is none)
  var seen = List<Forfeiture>(), has_cured = false
  for loss in @uncured {
    // The reasons speak only of the earliest under each clause.
    if seen.has(loss.clause) { continue }
    seen.push(loss.clause)
    if loss.cure(day) is some(cure) {
      has_cured = true
      alike = left.filter(other => other.event.name == loss.event.name)
      if alike.all(other => other.event.date > loss.event.date) {
        @findings.push_unique(:cured(cure, loss.event))
      } else {
        @findings.push_unique(:cured_under_one_clause(cure, loss.event))
      }
    } else if loss.offers(day).first() is some(late) {
      @findings.push_unique(:too_late_to_cure(late.event, loss.event))
    }
  }

  if has_cured {
    oldest = left.min_by(loss => loss.event.date)
    @findings.push(if oldest is some(loss) { :still_forfeited(loss.event) } else { :reinstated })
  }

  @uncured = left
}

// Returns what governs at the end of the day.
fn Case.settle(edit self, day: Day) -> Governing {
  status: Status = if @uncured.size > 0 {
    :forfeited
  } else if @held == day.newest {
    :current
  } else {
    :grandfathered
  }

  if status is :grandfathered and @status != status { @findings.push(:grandfathered(@held.name)) }
  @status = status
  Governing { edition: if status is :grandfathered { @held.name } else { day.newest.name }, status }
}

fn deadline_of(sunset: Sunset, replaced: Date, past: [Event]) -> Date? {
  match sunset.deadline {
    :replacement => replaced
    :on(date) => date
    :after(name, span) => plus(try first_date(past, name), span)
  }
}

fn countdown_of(sunset: Sunset, past: [Event]) -> Countdown? {
  :after(name, span) = sunset.deadline else return none
  Countdown { from: Event { name, date: try first_date(past, name) }, span }
}

fn first_date(past: [Event], name: Str) -> Date? {
  past.filter(event => event.name == name).map(event => event.date).min()
}

fn named_by(sunset: Sunset) -> List<Text> {
  start: Text? = if sunset.deadline is :after(event, _) { event } else { none }
  [start, sunset.unless].filter_map(name => name)
}

fn sees(sunset: Sunset, day: Date, is_old: Bool) -> Bool {
  if sunset.window is some(window) { is_open(window, day, is_old) } else { true }
}

fn is_open(window: Window, day: Date, is_old: Bool) -> Bool {
  if window.through is some(last) and day > last { return false }
  if window.from is some(first) { day >= first } else { is_old }
}

// Returns everything for which the provision could be refused.
pub fn model_flaws(provision: Provision) -> List<Flaw> {
  editions = provision.editions
  var flaws: List<Flaw> = if editions.is_empty() { [:no_editions] } else { [] }
  for edition in editions {
    (name, effective, clauses) = (edition.name, edition.effective, edition.transition)
    if editions.count(other => other.name == name) > 1 { flaws.push(:duplicate_edition(name)) }
    if editions.count(other => other.effective == effective) > 1 {
      flaws.push(:same_effective_date(effective))
    }

    replaced = editions.map(other => other.effective).filter(date => date > effective).min()
    for each in clauses.opt_ins {
      if is_empty(each.window, replaced) { flaws.push(:empty_window(name, each.event)) }
    }

    for each in clauses.forfeitures {
      if is_empty(each.window, replaced) { flaws.push(:empty_window(name, each.event)) }
      if each.reinstatements.any(cure => cure.event == each.event) {
        flaws.push(:cures_itself(name, each.event))
      }
    }

    for each in clauses.sunsets {
      if each.unless is some(waiver) and each.deadline is :after(start, _) and start == waiver {
        flaws.push(:waives_itself(name, waiver))
      }

      if each.window is some(window) and is_empty(window, replaced) {
        flaws.push(match named_by(each).first() {
          some(event) => :empty_window(name, event)
          none => :empty_sunset_window(name)
        })
      }
    }
  }

  flaws + clock_flaws(provision.clocks)
}

fn is_empty(window: Window, replaced: Date?) -> Bool {
  first = (window.from else replaced) else return false
  window.through is some(last) and last < first
}

pub fn model_mentions(provision: Provision, name: Str) -> Bool {
  if provision.clocks.any(clock => clock.name == name or clock_lists(clock, name)) { return true }
  provision.trigger == name or provision.editions.any(edition => {
    clauses = edition.transition
    clauses.sunsets.any(
      each => each.unless == name or (each.deadline is :after(event, _) and event == name)
    )
      or clauses.opt_ins.any(each => each.event == name)
      or clauses.forfeitures.any(
        each => each.event == name or each.reinstatements.any(cure => cure.event == name)
      )
  })
}
