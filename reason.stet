// The steps of the reasoning behind an answer, as data and in words.
import time { Date }
import ./history { Event }
import ./rules { Extension, Span, Sunset }

pub data Reason { date: Date, finding: Finding }

pub type Finding =
  | selected(trigger: Text, edition: Text)
  | triggered_early(trigger: Text)
  | first_edition(edition: Text)
  | triggered_again(trigger: Text)
  | took_effect(edition: Text)
  | grandfathered(edition: Text)
  // There's a countdown if the clause's deadline counts from an event.
  | sunset(edition: Text, clause: Sunset, moved_to: Text, countdown: Countdown?)
  // The waiver is the earliest event that waived it.
  | sunset_waived(edition: Text, waiver: Event)
  | opted_in(event: Text, moved_to: Text)
  | opted_in_early(event: Text, edition: Text)
  | forfeited(event: Text, edition: Text)
  | cured(event: Text, forfeiture: Event)
  // The forfeiting event also broke another clause, then or earlier, and that isn't cured.
  | cured_under_one_clause(event: Text, forfeiture: Event)
  | too_late_to_cure(event: Text, forfeiture: Event)
  | still_forfeited(forfeiture: Event)
  | reinstated
  | outside_window(event: Text, edition: Text)
  | outside_sunset_window(event: Text, edition: Text)
  | clock(name: Text, step: ClockStep)

// How a sunset's deadline was set: it's this span after the occurrence of its event that counted.
pub data Countdown { from: Event, span: Span }

pub Countdown is Shown {
  fn text(self) -> Text { "{span_in_words(@span)} after {@from.name} on {@from.date}" }
}

// Each state is the clock's just after that step.
pub type ClockStep =
  | started(event: Text, state: ClockState)
  // These two are starts that began no run.
  | already_running(event: Text)
  | blocked_by_stop(event: Text)
  | restarted(event: Text, state: ClockState)
  | revoked(event: Text, state: ClockState)
  | nothing_to_revoke(event: Text)
  | extended(extension: Extension, state: ClockState)
  | over_limit(extension: Extension)
  | nothing_to_extend(extension: Extension)
  | paused(event: Text, state: ClockState)
  | resumed(event: Text, state: ClockState)
  | stopped(event: Text)
  | ran_out

pub type ClockState =
  | not_running
  // It runs out on this day, if nothing more is recorded.
  | due(Date)
  // It will run out this many days after it resumes.
  | paused(days_left: Size)
  // It's running, but its date is past the year 9999.
  | never_due
  // A revocation has left it this date, which is that day or earlier. Only a reason has this state,
  // since by the end of the day the run has ended, or an extension has saved it.
  | already_come(Date)

pub ClockState is Shown {
  fn text(self) -> Text {
    match self {
      :not_running => "not running"
      :due(date) => "due to run out on {date}"
      :paused(days_left) => "paused, with {span_in_words(:days(days_left))} left"
      :never_due => "not due to run out by the end of the year 9999"
      :already_come(date) => "set for {date}, a date that has already come"
    }
  }
}

pub Reason is Shown {
  fn text(self) -> Text { "{@date}: {in_words(@finding)}" }
}

// An event can have several roles, so a line that dismisses one says in which role.
fn in_words(finding: Finding) -> Text {
  match finding {
    :selected(trigger, edition) => "{trigger} selects {edition}, the edition in force"
    :triggered_early(trigger) => "{trigger} comes before any edition is in force"
    :first_edition(edition) => "{edition} takes effect, and applies as the first edition"
    :triggered_again(trigger) => "{trigger} happens again, but only the first counts as the trigger"
    :took_effect(edition) => "{edition} takes effect"
    :grandfathered(edition) => "the case is grandfathered on {edition}"
    :sunset(edition, clause, moved_to, countdown) =>
      "{edition} sunsets {sunset_in_words(clause, countdown)}, and gives way to {moved_to}"
    :sunset_waived(edition, waiver) =>
      "a sunset of {edition} is waived, since {waiver.name} on {waiver.date} came in time"
    :opted_in(event, moved_to) => "{event} opts the case in to {moved_to}"
    :opted_in_early(event, edition) => "{event} opts in, with effect when {edition} is replaced"
    :forfeited(event, edition) => "{event} forfeits the right to stay on {edition}"
    :cured(event, forfeiture) => "{event} cures {forfeiture_in_words(forfeiture)}"
    :cured_under_one_clause(event, forfeiture) =>
      "{event} cures {forfeiture_in_words(forfeiture)} under one clause, "
        + "but {forfeiture.name} broke another too"
    :too_late_to_cure(event, forfeiture) =>
      "{event} is too late to cure {forfeiture_in_words(forfeiture)}"
    :still_forfeited(forfeiture) => "{forfeiture_in_words(forfeiture)} still stands"
    :reinstated => "the case is reinstated"
    :outside_window(event, edition) =>
      "{event} doesn't count as an opt-in or a forfeiture, being outside its window in {edition}"
    :outside_sunset_window(event, edition) =>
      "{event} doesn't count for a sunset of {edition}, being outside its window"
    :clock(name, step) => step_in_words(step, "the clock {name}")
  }
}

fn step_in_words(step: ClockStep, clock: Str) -> Text {
  match step {
    :started(event, state) => "{event} starts {clock}, which is {state}"
    :already_running(event) =>
      "{event} doesn't count as a start of {clock}, since the clock is running"
    :blocked_by_stop(event) =>
      "{event} doesn't count as a start of {clock}, since that day has a stop"
    :restarted(event, state) => "{event} restarts {clock}, which is {state}"
    :revoked(event, state) => "{event} revokes the extensions to {clock}, which is {state}"
    :nothing_to_revoke(event) => "{event} finds nothing to revoke on {clock}"
    :extended(extension, state) =>
      "{extension.event} adds {span_in_words(extension.span)} to {clock}, which is {state}"
    :over_limit(extension) => "{refusal_in_words(extension, clock)}, being over its limit"
    :nothing_to_extend(extension) => "{refusal_in_words(extension, clock)}, which isn't running"
    :paused(event, :paused(left)) =>
      "{event} pauses {clock}, with {span_in_words(:days(left))} left"
    :paused(event, state) => "{event} pauses {clock}, which is {state}"
    :resumed(event, state) => "{event} resumes {clock}, which is {state}"
    :stopped(event) => "{event} stops {clock}"
    :ran_out => "{clock} runs out"
  }
}

fn refusal_in_words(extension: Extension, clock: Str) -> Text {
  "{extension.event} doesn't count as an extension of {span_in_words(extension.span)} to {clock}"
}

fn forfeiture_in_words(event: Event) -> Text { "the forfeiture by {event.name} on {event.date}" }

fn sunset_in_words(sunset: Sunset, countdown: Countdown?) -> Text {
  timing: Text = if countdown is some(counted) {
    "by its deadline of {counted}"
  } else if sunset.deadline is :on(date) {
    "by its deadline of {date}"
  } else {
    "on being replaced"
  }

  if sunset.window is none {
    return if sunset.unless is some(event) {
      "{timing}, with no {event} before then"
    } else {
      timing
    }
  }

  // The `unless` event may have happened outside the window, so it's only denied within it.
  limited = "{timing}, counting only events within its window"
  if sunset.unless is some(event) {
    "{limited}, with no {event} in that window before then"
  } else {
    limited
  }
}

fn span_in_words(span: Span) -> Text {
  match span {
    :days(count) => count.with_noun("day", "days")
    :months(count) => count.with_noun("month", "months")
  }
}
