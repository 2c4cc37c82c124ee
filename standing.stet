// Where one case stands under one provision, and how a day changes that.
import time { Date }
import ./history { Event, History }
import ./reason { Finding }
import ./rules { Forfeiture, Reinstatement, Window }
import ./schedule { Schedule }
import ./sunset { dated_sunsets }
import ./terms {
  cures, forfeits, is_allowed, is_cured_by, is_reinstated_on, is_replaced, is_within_limit,
}

pub type Status =
  // The edition in force governs.
  | current
  // An edition that has been replaced governs.
  | grandfathered
  // The edition in force governs, and the case has lost the right to keep any.
  | forfeited

pub data Governing { edition: Text, status: Status }

pub Governing is Shown {
  fn text(self) -> Text {
    match @status {
      :current => "{@edition} (current)"
      :grandfathered => "{@edition} (grandfathered)"
      :forfeited => "{@edition} (after forfeiture)"
    }
  }
}

// A forfeiture that has happened.
data Forfeit { clause: Forfeiture, date: Date }

fn Forfeit.event(self) -> Event { Event { name: @clause.event, date: @date } }

// Returns the event that cures it on this day, if there is one.
fn Forfeit.cure(self, history: History, day: Date) -> Text? {
  claim if result is not none and @date <= day {
    any event in history.events { event.date == day and cures(@clause, @date, event) }
  }

  @clause.reinstatements.first_where(
    each => history.has(each.event, day) and each.is_in_time(@date, day)
  )?.event
}

pub type Standing {
  pub readonly schedule: read Schedule,
  // The position of the edition in force.
  current: Size,
  // The position of the edition that the case is entitled to, forfeitures aside. Sunsets
  // and opt-ins move it even while the case is forfeited, so that a reinstatement can't undo them.
  held: Size,
  // The event by which the case opted in, until there's a newer edition to move to.
  opt_in: Text? = none,
  // Those that haven't been cured, oldest first. Only a clause's earliest is kept, since whatever
  // is in time to cure that is in time for the later ones too.
  forfeits: List<Forfeit> = [],
} where held <= current < schedule.editions.size

pub fn Standing.new(schedule: Schedule, day: Date) -> Standing? {
  current = try schedule.in_force(day)
  Standing { schedule, current, held: current }
}

pub fn Standing.status(self) -> Status {
  if not @forfeits.is_empty() {
    :forfeited
  } else if @held < @current {
    :grandfathered
  } else {
    :current
  }
}

pub fn Standing.governing(self) -> Governing {
  edition = @schedule.editions[if @forfeits.is_empty() { @held } else { @current }]
  Governing { edition: edition.name, status: @status() }
}

// Applies one day, and returns what it found. Days must come in order, and one may be skipped only
// if it has no event and nothing in the schedule falls on it.
pub fn Standing.advance(edit self, history: History, day: Date) -> List<Finding> {
  proved require @has_real_forfeits(history, day)
  proved require @has_begun(day) and @misses_nothing(history, day, false)

  claim @is_up_to_date(day) and @misses_nothing(history, day, true)
  claim identical(@schedule, old @schedule) and @has_real_forfeits(history, day)
  claim if (old self).status() is :forfeited and @status() is not :forfeited {
    is_reinstated_on(@schedule.editions, history.events, day)
  }

  var findings = List<Finding>()
  was = @status()
  @follow_editions(day, edit findings)
  @complete_opt_in(edit findings)
  @apply_sunsets(history, day, edit findings)
  @note_missed_windows(history, day, edit findings)

  // Forfeitures come first, or opting in on the same day would dodge one.
  @apply_forfeitures(history, day, edit findings)
  @apply_opt_ins(history, day, edit findings)
  @apply_reinstatements(history, day, edit findings)

  trigger = @schedule.trigger
  if history.has(trigger, day) and history.first(trigger) != day {
    findings.push(:triggered_again(trigger))
  }

  if @status() is :grandfathered and was is not :grandfathered {
    findings.push(:grandfathered(@schedule.editions[@held].name))
  }

  findings
}

fn Standing.follow_editions(edit self, day: Date, edit findings: List<Finding>) {
  if @schedule.in_force(day) is some(newest) and newest > @current {
    @current = newest
    findings.push(:took_effect(@schedule.editions[newest].name))
  }
}

fn Standing.apply_sunsets(edit self, history: History, day: Date, edit findings: List<Finding>) {
  edition = @schedule.editions[@held].name
  today = dated_sunsets(@schedule, @held, history).filter(each => each.date == day)
  if today.first_where(each => each.waived_by is none) is some(due) {
    @held = @current
    findings.push(:sunset(edition, due.sunset, @schedule.editions[@held].name))
    return
  }

  for each in today {
    if each.waived_by is some(event) { findings.push(:sunset_waived(edition, event)) }
  }
}

// Whether the event happened on this day, within a window of the edition that the case holds.
fn Standing.counts(self, event: Str, window: Window, history: History, day: Date) -> Bool {
  history.has(event, day) and window.includes(day, @schedule.replaced(@held))
}

// Explains an event that the clause names, but that came too early or too late.
fn Standing.note_missed_windows(self, history: History, day: Date, edit findings: List<Finding>) {
  edition = @schedule.editions[@held]
  windows = edition.transition.windows()
  for (event, _) in windows {
    if not history.has(event, day) { continue }
    if windows.any(((other, window)) => other == event and @counts(event, window, history, day)) {
      continue
    }

    findings.push_unique(:outside_window(event, edition.name))
  }
}

fn Standing.apply_forfeitures(
  edit self,
  history: History,
  day: Date,
  edit findings: List<Finding>,
) {
  claim identical(self, Standing { ..old self, forfeits: @forfeits })
  claim every forfeit in old @forfeits { @forfeits.has(forfeit) }
  claim if (old self).has_real_forfeits(history, day) { @has_real_forfeits(history, day) }
  claim if (old self).has_real_forfeits(history, day)
      and (old self).misses_nothing(history, day, false) {
    @misses_nothing(history, day, true)
  }

  edition = @schedule.editions[@held]
  for clause in edition.transition.forfeitures {
    if not @counts(clause.event, clause.window, history, day) { continue }
    findings.push_unique(:forfeited(clause.event, edition.name))
    if not @forfeits.any(forfeit => forfeit.clause == clause) {
      @forfeits.push(Forfeit { clause, date: day })
    }
  }
}

fn Standing.apply_opt_ins(edit self, history: History, day: Date, edit findings: List<Finding>) {
  edition = @schedule.editions[@held]
  chosen = edition.transition.opt_ins.first_where(
    each => @counts(each.event, each.window, history, day)
  ) else return
  @opt_in = chosen.event
  if @held == @current { findings.push(:opted_in_early(chosen.event, edition.name)) }
  @complete_opt_in(edit findings)
}

fn Standing.complete_opt_in(edit self, edit findings: List<Finding>) {
  if @held < @current and @opt_in.take() is some(event) {
    @held = @current
    findings.push(:opted_in(event, @schedule.editions[@held].name))
  }
}

fn Standing.apply_reinstatements(
  edit self,
  history: History,
  day: Date,
  edit findings: List<Finding>,
) {
  claim identical(self, Standing { ..old self, forfeits: @forfeits })
  claim @forfeits == (old @forfeits).filter(forfeit => forfeit.cure(history, day) is none)
  claim if (old self).has_real_forfeits(history, day)
      and (old self).misses_nothing(history, day, true) {
    @misses_nothing(history, day, true)
  }

  for forfeit in @forfeits {
    if forfeit.cure(history, day) is some(event) {
      findings.push_unique(:cured(event, forfeit.event()))
    } else if forfeit.clause.reinstatements.first_where(each => history.has(each.event, day))
        is some(late) {
      findings.push_unique(:too_late_to_cure(late.event, forfeit.event()))
    }
  }

  // Only a clause's earliest forfeit is kept, so its cure has to be good for the later ones too.
  prove every forfeit in @forfeits {
    every loss in history.events {
      if forfeit.cure(history, day) is not none and forfeit.date <= loss.date <= day {
        is_cured_by(day, forfeit.clause, loss.date, history.events)
      }
    }
  } by {
    prove every each in forfeit.clause.reinstatements {
      if is_within_limit(each, forfeit.date, day) { is_within_limit(each, loss.date, day) }
    } by {
      later_loss_has_later_limit(each, forfeit.date, loss.date, day)
    }
  }

  count_before = @forfeits.size
  @forfeits.retain(forfeit => forfeit.cure(history, day) is none)
  if @forfeits.size < count_before {
    findings.push(
      if @forfeits.first() is some(left) { :still_forfeited(left.event()) } else { :reinstated }
    )
  }
}

// The rest is only for proofs.

// Whether each forfeit is an event that has happened by this day, under a clause of the provision.
pub spec fn Standing.has_real_forfeits(self, history: History, day: Date) -> Bool {
  every forfeit in @forfeits {
    forfeit.date <= day
      and (any loss in history.events {
        loss.name == forfeit.clause.event and loss.date == forfeit.date
      })
      and any edition in @schedule.editions { edition.transition.forfeitures.has(forfeit.clause) }
  }
}

// Whether `current` is the edition in force on this day.
pub spec fn Standing.is_up_to_date(self, day: Date) -> Bool {
  @has_begun(day) and not is_replaced(@schedule.editions, @current, day)
}

pub spec fn Standing.has_begun(self, day: Date) -> Bool {
  @schedule.editions[@current].effective <= day
}

// Whether each forfeiture of the held edition before this day is either remembered or cured.
// `through_today` says to include the day's own.
pub spec fn Standing.misses_nothing(
  self,
  history: History,
  day: Date,
  through_today: Bool,
) -> Bool {
  every clause in @schedule.editions[@held].transition.forfeitures {
    every loss in history.events {
      if (loss.date < day or (through_today and loss.date == day))
          and forfeits(@schedule.editions, @held, clause, loss) {
        @forfeits.any(forfeit => forfeit.clause == clause and forfeit.date <= loss.date)
          or is_cured_by(day, clause, loss.date, history.events)
      }
    }
  }
}

pub proof fn answer_is_allowed(standing: Standing, history: History, day: Date) {
  require standing.is_up_to_date(day), standing.misses_nothing(history, day, true)

  claim is_allowed(standing.governing(), standing.schedule.editions, history.events, day)
}

proof fn later_loss_has_later_limit(
  reinstatement: Reinstatement,
  earlier: Date,
  later: Date,
  day: Date,
) {
  require earlier <= later, is_within_limit(reinstatement, earlier, day)

  claim is_within_limit(reinstatement, later, day)
}
