// Chooses which edition of each provision governs a case, and says why.

pub module

must only panic explicitly

import time { Date }
import ./history { History }
import ./reason
import ./rules
import ./ruling
import ./schedule { Schedule }
import ./standing
import ./timeline { lay_out }

pub type Provision = rules.Provision
pub type Edition = rules.Edition
pub type Transition = rules.Transition
pub type Sunset = rules.Sunset
pub type Deadline = rules.Deadline
pub type Span = rules.Span
pub type OptIn = rules.OptIn
pub type Forfeiture = rules.Forfeiture
pub type Reinstatement = rules.Reinstatement
pub type Window = rules.Window
pub type InvalidRules = schedule.InvalidRules
pub type Flaw = schedule.Flaw
pub type Event = history.Event
pub type Ruling = ruling.Ruling
pub type Governing = standing.Governing
pub type Status = standing.Status
pub type Timeline = timeline.Timeline
pub type Period = timeline.Period
pub type Reason = reason.Reason
pub type Finding = reason.Finding

// Provisions that have been checked. It keeps nothing about any case.
pub type Rulebook { schedules: List<Schedule> }

pub fn Rulebook.new(provisions: [Provision]) -> Rulebook fails InvalidRules {
  var schedules = List<Schedule>(), names = Set<Text>()
  for provision in provisions {
    if names.has(provision.name) {
      fail InvalidRules { provision: provision.name, flaw: :duplicate_provision }
    }

    names.add(provision.name)
    schedules.push(Schedule.new(provision))
  }

  Rulebook { schedules }
}

// Returns a ruling for each provision on this day, in the rulebook's order. The events may be in
// any order, and those after the day are left out of account.
pub fn Rulebook.decide(self, events: [Event], day: Date) -> List<Ruling> {
  known = events.filter(event => event.date <= day)
  @timelines(known).map(each => ruling.read_from(each, day))
}

// Returns the case's timeline under each provision, in the rulebook's order. After the last event,
// it shows what's due to happen if there are no more.
pub fn Rulebook.timelines(self, events: [Event]) -> List<Timeline> {
  indexed = History.new(events)
  @schedules.map(each => lay_out(each, indexed))
}
