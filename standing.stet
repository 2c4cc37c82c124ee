// Where one case stands under one provision, and how a day changes that.
part proofs/standing

import time { Date, epoch_day }
import ./definition { Case, Hold }
import ./history { Event, History }
import ./reason { Finding }
import ./rules { Forfeiture, Reinstatement, Window }
import ./schedule { Schedule }
import ./sunset { dated_sunsets, missed_events }
import ./terms/answers { is_quiet }
import ./terms/dates { day_before }
import ./terms/forfeitures { cures, is_cured_on, is_within_limit }
import ./terms/sunsets { sunsets_on }
import ./truth { all_true, has_opted_in_by, is_cure, is_true, was_uncured }

pub type Status =
  // The edition in force governs.
  | current
  // An edition that has been replaced governs.
  | grandfathered
  // The edition in force governs, and the case has lost the right to keep any.
  | forfeited

pub data Governing { edition: Text, status: Status }

pub Governing is Shown {
  fn text(self) -> Text {
    match @status {
      :current => "{@edition} (current)"
      :grandfathered => "{@edition} (grandfathered)"
      :forfeited => "{@edition} (after forfeiture)"
    }
  }
}

// A forfeiture that has happened.
data Forfeit { clause: Forfeiture, date: Date }

fn Forfeit.event(self) -> Event { Event { name: @clause.event, date: @date } }

// Returns the event that cures it on this day, if there is one.
fn Forfeit.cure(self, history: History, day: Date) -> Text? {
  claim if result is some(name) and @date <= day {
    history.events.has(Event { name, date: day })
      and cures(@clause, @date, Event { name, date: day })
  }

  claim if @date <= day {
    (result is not none) == is_cured_on(day, @clause, @date, history.events)
  }

  @clause.reinstatements.first_where(
    each => history.has(each.event, day) and each.is_in_time(@date, day)
  )?.event
}

pub type Standing {
  pub readonly schedule: read Schedule,
  // The position of the edition in force.
  current: Size,
  // The position of the edition that the case is entitled to, forfeitures aside. Sunsets
  // and opt-ins move it even while the case is forfeited, so that a reinstatement can't undo them.
  held: Size,
  // The event by which the case opted in, until there's a newer edition to move to.
  opt_in: Text? = none,
  // Those that haven't been cured, oldest first. Only a clause's earliest is kept, since whatever
  // is in time to cure that is in time for the later ones too.
  forfeits: List<Forfeit> = [],
} where held <= current < schedule.editions.size

pub fn Standing.new(schedule: Schedule, day: Date) -> Standing? {
  current = try schedule.in_force(day)
  Standing { schedule, current, held: current }
}

pub fn Standing.status(self) -> Status {
  if not @forfeits.is_empty() {
    :forfeited
  } else if @held < @current {
    :grandfathered
  } else {
    :current
  }
}

pub fn Standing.governing(self) -> Governing {
  edition = @schedule.editions[if @forfeits.is_empty() { @held } else { @current }]
  Governing { edition: edition.name, status: @status() }
}

// Applies one day, and returns what it found. Days must come in order, and one may be skipped only
// if it has no event and nothing in the schedule falls on it.
pub fn Standing.advance(edit self, history: History, day: Date) -> List<Finding> {
  spec case = (old self).case(history)

  proved require @is_ready_for(day, history)

  claim identical(@schedule, old @schedule) and @is_done_with(day, history)
  claim all_true(result, case, day)

  // A ruling reads what's due from a sunset's reason, so that one can't be left out.
  claim if case.meets_sunset(day) { has_sunset(result) }

  var findings = List<Finding>()
  was = @status()
  @follow_editions(day, edit findings)
  prove @current == case.in_force(day) and all_true(findings, case, day)
  @complete_opt_in(edit findings)
  prove all_true(findings, case, day)
  @apply_sunsets(history, day, edit findings)
  prove if case.meets_sunset(day) { has_sunset(findings) }
  @note_missed_sunset_windows(history, day, edit findings)
  @note_missed_windows(history, day, edit findings)

  // Forfeitures come first, or opting in on the same day would dodge one.
  @apply_forfeitures(history, day, edit findings)
  @apply_opt_ins(history, day, edit findings)
  @apply_reinstatements(history, day, edit findings)

  proof governs_as_defined(self, history, day)
  trigger = @schedule.trigger
  if history.has(trigger, day) and history.first(trigger) != day {
    findings.push(:triggered_again(trigger))
  }

  if @status() is :grandfathered and was is not :grandfathered {
    findings.push(:grandfathered(@schedule.editions[@held].name))
  }

  findings
}

fn Standing.follow_editions(edit self, day: Date, edit findings: List<Finding>) {
  if @schedule.in_force(day) is some(newest) and newest > @current {
    @current = newest
    findings.push(:took_effect(@schedule.editions[newest].name))
  }
}

fn Standing.apply_sunsets(edit self, history: History, day: Date, edit findings: List<Finding>) {
  spec case = (old self).case(history)

  proved require @current == case.in_force(day)
  proved require @held == @current or (@hold() == case.overnight(day) and @opt_in is none)

  claim adds_true_findings(old findings, findings, case, day)
  claim if sunsets_on(@schedule.editions, old @held, history.events, day) { has_sunset(findings) }
  claim identical(self, Standing { ..old self, held: @held })
  claim @held
    == if sunsets_on(@schedule.editions, old @held, history.events, day) {
      @current
    } else {
      old @held
    }

  edition = @schedule.editions[@held].name
  today = dated_sunsets(@schedule, @held, history).filter(each => each.date == day)
  if today.first_where(each => each.waived_by is none) is some(due) {
    @held = @current
    findings.push(:sunset(edition, due.sunset, @schedule.editions[@held].name, due.countdown))
    return
  }

  prove @held == case.morning(day).edition or today.is_empty()
  for each in today {
    prove if each.waived_by is some(waiver) { is_true(:sunset_waived(edition, waiver), case, day) }
    if each.waived_by is some(waiver) { findings.push(:sunset_waived(edition, waiver)) }
  }
}

// Explains an event that the edition's sunsets name, but that counts for none of them.
fn Standing.note_missed_sunset_windows(
  self,
  history: History,
  day: Date,
  edit findings: List<Finding>,
) {
  spec case = @case(history)

  proved require @held == case.morning(day).edition

  claim adds_true_findings(old findings, findings, case, day)

  edition = @schedule.editions[@held]
  for event in missed_events(edition.transition.sunsets, @schedule.replaced(@held), history, day) {
    findings.push(:outside_sunset_window(event, edition.name))
  }
}

// Whether the event happened on this day, within a window of the edition that the case holds.
fn Standing.counts(self, event: Str, window: Window, history: History, day: Date) -> Bool {
  claim result == @case(history).counts(event, window, @held, day)

  history.has(event, day) and window.includes(day, @schedule.replaced(@held))
}

// Explains an event that an opt-in or a forfeiture names, but that came too early or too late.
fn Standing.note_missed_windows(self, history: History, day: Date, edit findings: List<Finding>) {
  spec case = @case(history)

  proved require @held == case.morning(day).edition

  claim adds_true_findings(old findings, findings, case, day)

  edition = @schedule.editions[@held]
  windows = edition.transition.windows()
  var counted = Set<Text>()
  for at, (event, window) in windows {
    invariant every done in windows[..at] {
      counted.has(done.0) or not case.counts(done.0, done.1, @held, day)
    }

    if @counts(event, window, history, day) { counted.add(event) }
  }

  // Each opt-in that counts was among the windows, and so was each forfeiture.
  prove every each in edition.transition.opt_ins {
    counted.has(each.event) or not case.counts(each.event, each.window, @held, day)
  }

  prove every each in edition.transition.forfeitures {
    counted.has(each.event) or not case.counts(each.event, each.window, @held, day)
  }

  for (event, _) in windows {
    if history.has(event, day) and not counted.has(event) {
      findings.push_unique(:outside_window(event, edition.name))
    }
  }
}

fn Standing.apply_forfeitures(
  edit self,
  history: History,
  day: Date,
  edit findings: List<Finding>,
) {
  spec case = (old self).case(history)

  proved require case.has_started(day) and @hold() == case.morning(day)
  proved require remembers(@forfeits, case, day, :morning)

  claim identical(self, Standing { ..old self, forfeits: @forfeits })
  claim remembers(@forfeits, case, day, :noon)
  claim adds_true_findings(old findings, findings, case, day)

  edition = @schedule.editions[@held]
  spec before = @forfeits
  for at, clause in edition.transition.forfeitures {
    // The list gains only today's breaches, and misses none under the clauses so far.
    invariant adds_breaches(before, @forfeits, case, day)
    invariant every done in edition.transition.forfeitures[..at] {
      if case.breaks(done, day) {
        any forfeit in @forfeits { forfeit.clause == done }
      }
    }

    prove case.breaks(clause, day) == case.counts(clause.event, clause.window, @held, day)
    if not @counts(clause.event, clause.window, history, day) { continue }
    findings.push_unique(:forfeited(clause.event, edition.name))
    if not @forfeits.any(forfeit => forfeit.clause == clause) {
      @forfeits.push(Forfeit { clause, date: day })
    }
  }

  proof breaches_are_remembered(before, @forfeits, case, day)
}

fn Standing.apply_opt_ins(edit self, history: History, day: Date, edit findings: List<Finding>) {
  spec case = (old self).case(history)

  proved require @current == case.in_force(day) and @hold() == case.morning(day)
  proved require @has_real_opt_in(history, day)

  claim identical(self, Standing { ..old self, held: @held, opt_in: @opt_in })
  claim @hold() == case.evening(day) and @has_real_opt_in(history, day)
  claim adds_true_findings(old findings, findings, case, day)

  edition = @schedule.editions[@held]
  chosen = edition.transition.opt_ins.first_where(
    each => @counts(each.event, each.window, history, day)
  ) else return
  @opt_in = chosen.event
  if @held == @current { findings.push(:opted_in_early(chosen.event, edition.name)) }
  @complete_opt_in(edit findings)
}

fn Standing.complete_opt_in(edit self, edit findings: List<Finding>) {
  if @held < @current and @opt_in.take() is some(event) {
    @held = @current
    findings.push(:opted_in(event, @schedule.editions[@held].name))
  }
}

fn Standing.apply_reinstatements(
  edit self,
  history: History,
  day: Date,
  edit findings: List<Finding>,
) {
  spec case = (old self).case(history)

  proved require remembers(@forfeits, case, day, :noon)

  claim identical(self, Standing { ..old self, forfeits: @forfeits })
  claim remembers(@forfeits, case, day, :evening)
  claim adds_true_findings(old findings, findings, case, day)

  for forfeit in @forfeits {
    invariant adds_true_findings(old findings, findings, case, day)

    proof forfeit_is_real(@forfeits, forfeit, case, day)
    if forfeit.cure(history, day) is some(event) {
      findings.push_unique(@explain_cure(forfeit, event, history, day))
    } else if forfeit.clause.reinstatements.first_where(each => history.has(each.event, day))
        is some(late) {
      prove is_true(:too_late_to_cure(late.event, forfeit.event()), case, day)
      findings.push_unique(:too_late_to_cure(late.event, forfeit.event()))
    }
  }

  spec before = @forfeits
  count_before = @forfeits.size
  @forfeits.retain(forfeit => forfeit.cure(history, day) is none)
  proof cures_are_remembered(before, @forfeits, case, day)
  if @forfeits.size < count_before {
    proof outcome_is_explained(before, @forfeits, case, day)
    findings.push(
      if @forfeits.first() is some(left) { :still_forfeited(left.event()) } else { :reinstated }
    )
  }
}

// A reason names a forfeiture by its event, which may have broken several clauses. Each clause's
// earliest forfeit stands for its later ones, so an earlier one has to be looked at too.
fn Standing.explain_cure(self, cured: Forfeit, event: Str, history: History, day: Date) -> Finding {
  spec case = @case(history)

  proved require remembers(@forfeits, case, day, :noon), @forfeits.has(cured)
  proved require cured.cure(history, day) == event

  claim is_true(result, case, day)

  prove is_cure(case, event, cured.event(), cured.clause, day)
  another = @forfeits.first_where(
    other => other.clause.event == cured.clause.event
      and other.clause != cured.clause
      and other.date <= cured.date
      and other.cure(history, day) is none
  )

  if another is some(other) {
    proof forfeit_is_real(@forfeits, other, case, day)
    :cured_under_one_clause(event, cured.event())
  } else {
    prove every clause: Forfeiture {
      clause.event != cured.clause.event or not case.stands(clause, cured.date, day)
    } by {
      standing_loss_is_covered(@forfeits, clause, cured.date, case, day)
    }

    :cured(event, cured.event())
  }
}

// The rest is only for proofs.

pub spec fn Standing.case(self, history: History) -> Case {
  Case { schedule: @schedule, recorded: history.recorded, events: history.events }
}

// Whether a step of the day has kept the earlier findings, and added only true ones.
spec fn adds_true_findings(before: [Finding], after: [Finding], case: Case, day: Date) -> Bool {
  (every finding in before { after.has(finding) })
    and if all_true(before, case, day) { all_true(after, case, day) }
}

spec fn has_sunset(findings: [Finding]) -> Bool {
  any finding in findings { finding is :sunset(_, _, _, _) }
}

spec fn Standing.hold(self) -> Hold { Hold { edition: @held, has_opted_in: @opt_in is not none } }

spec fn Standing.has_real_opt_in(self, history: History, day: Date) -> Bool {
  if @opt_in is some(event) { has_opted_in_by(@case(history), event, @held, day) } else { true }
}

// Whether it's where the definition has the case as this day begins.
pub spec fn Standing.is_ready_for(self, day: Date, history: History) -> Bool {
  opaque

  case = @case(history)
  case.has_started(day)
    and @current <= case.in_force(day)
    and (@current == case.in_force(day) or @schedule.editions[case.in_force(day)].effective == day)
    and @hold() == case.overnight(day)
    and @has_real_opt_in(history, day)
    and remembers(@forfeits, case, day, :morning)
}

// Whether it's where the definition has the case at the end of this day.
pub spec fn Standing.is_done_with(self, day: Date, history: History) -> Bool {
  opaque

  case = @case(history)
  case.has_started(day)
    and @current == case.in_force(day)
    and @hold() == case.evening(day)
    and @has_real_opt_in(history, day)
    and remembers(@forfeits, case, day, :evening)
}

// A day's forfeitures come before noon, and its cures after.
spec type Time = morning | noon | evening

spec fn stands_at(case: Case, clause: Forfeiture, lost: Date, day: Date, time: Time) -> Bool {
  stood = day_before(day) is some(yesterday) and case.stands(clause, lost, yesterday)
  match time {
    :morning => stood
    :noon => stood or (lost == day and case.breaks(clause, day))
    :evening => case.stands(clause, lost, day)
  }
}

// Whether the list has only forfeitures that stand, oldest first, and the earliest of each clause.
spec fn remembers(forfeits: [Forfeit], case: Case, day: Date, time: Time) -> Bool {
  opaque

  (every forfeit in forfeits { stands_at(case, forfeit.clause, forfeit.date, day, time) })
    and (every i in 0..forfeits.size {
      every j in 0..i { forfeits[j].date <= forfeits[i].date }
    })
    and every clause: Forfeiture {
      every lost: Date {
        if stands_at(case, clause, lost, day, time) {
          any forfeit in forfeits { forfeit.clause == clause and forfeit.date <= lost }
        }
      }
    }
}
