// Chooses which edition of each provision governs a case, and says why.

pub module

must only panic explicitly

import time { Date }
import ./history { History }
import ./reason
import ./rules
import ./ruling { is_ruling_for, rule_on }
import ./schedule { Schedule }
import ./standing
import ./terms/flaws { has_bad_clock, has_flaw, has_self_waiver }
import ./timeline { is_timeline_for, lay_out }

pub type Provision = rules.Provision
pub type Edition = rules.Edition
pub type Transition = rules.Transition
pub type Sunset = rules.Sunset
pub type Deadline = rules.Deadline
pub type Span = rules.Span
pub type OptIn = rules.OptIn
pub type Forfeiture = rules.Forfeiture
pub type Reinstatement = rules.Reinstatement
pub type Window = rules.Window
pub type CaseClock = rules.CaseClock
pub type Extension = rules.Extension
pub type Pause = rules.Pause
pub type InvalidRules = schedule.InvalidRules
pub type Flaw = schedule.Flaw
pub type Event = history.Event
pub type Ruling = ruling.Ruling
pub type Due = ruling.Due
pub type Cause = ruling.Cause
pub type ClockReading = ruling.ClockReading
pub type Governing = standing.Governing
pub type Status = standing.Status
pub type Timeline = timeline.Timeline
pub type Period = timeline.Period
pub type Reason = reason.Reason
pub type Finding = reason.Finding
pub type Countdown = reason.Countdown
pub type ClockStep = reason.ClockStep
pub type ClockState = reason.ClockState

// Provisions that have been checked. It keeps nothing about any case.
pub type Rulebook { schedules: List<Schedule> }
  claim every i in 0..@schedules.size {
    every j in 0..i { @schedules[j].name != @schedules[i].name }
  }

pub fn Rulebook.new(provisions: [Provision]) -> Rulebook fails InvalidRules {
  claim never panics
  claim terminates
  claim if succeeds {
    result.schedules.size == provisions.size and every i in 0..provisions.size {
      result.schedules[i].is_made_from(provisions[i])
        and every j in 0..i { provisions[j].name != provisions[i].name }
    }
  }

  // Rules are refused only for a flaw.
  claim if fails {
    any i in 0..provisions.size {
      has_flaw(provisions[i]) or any j in 0..i { provisions[j].name == provisions[i].name }
    }
  }

  claim if succeeds {
    every provision in provisions {
      not has_self_waiver(provision.editions) and not has_bad_clock(provision.clocks)
    }
  }

  var schedules = List<Schedule>(), names = Set<Text>()
  for at, provision in provisions {
    invariant every name in names {
      any done in 0..at { provisions[done].name == name }
    }

    if names.has(provision.name) {
      fail InvalidRules { provision: provision.name, flaw: :duplicate_provision }
    }

    names.add(provision.name)
    schedules.push(Schedule.new(provision))
  }

  Rulebook { schedules }
}

// For claims: the provision at this position.
internal spec fn Rulebook.schedule(self, at: Int) -> Schedule {
  require 0 <= at < @size()

  @schedules[at]
}

internal spec fn Rulebook.size(self) -> Int { @schedules.size }

// Returns a ruling for each provision on this day, in the rulebook's order. The events may be in
// any order, and those after the day are left out of account.
pub fn Rulebook.decide(self, events: [Event], day: Date) -> List<Ruling> {
  spec so_far = Set.of(events.filter(event => event.date <= day))

  claim never panics
  claim terminates
  claim Set.of(events.filter(event => event.date <= day)) returns _
  claim result.size == @schedules.size
  claim every i, schedule in @schedules {
    result[i].provision == schedule.name and is_ruling_for(result[i], schedule, so_far, day)
  }

  known = History.new(events.filter(event => event.date <= day))
  @schedules.map(each => rule_on(each, known, day))
}

// Returns the case's timeline under each provision, in the rulebook's order. After the last event,
// it shows what's due to happen if no more are recorded, including the clocks that will run out.
pub fn Rulebook.timelines(self, events: [Event]) -> List<Timeline> {
  claim never panics
  claim terminates
  claim result.size == @schedules.size
  claim Set.of(events) returns _
  claim every i, schedule in @schedules { is_timeline_for(result[i], schedule, Set.of(events)) }

  indexed = History.new(events)
  @schedules.map(each => lay_out(each, indexed))
}

// Returns the names of those events that no provision mentions, once each. They have no effect, so
// a name that's here by surprise is probably misspelled, in the history or in the rules.
pub fn Rulebook.unknown_events(self, events: [Event]) -> List<Text> {
  claim never panics
  claim terminates

  var known = Set<Text>()
  for each in @schedules { known.add_all(each.event_names()) }
  Set.of(events.map(event => event.name)).keys().filter(name => not known.has(name))
}

// A case that's governed by an edition that has been replaced.
pub data Reliance {
  case: Text,
  provision: Text,
  edition: Text,
  // When the case is due to move, and why, if nothing more is recorded.
  due: Due?,
  // Use `due` instead. Like a ruling's `sunset`, this is kept for older callers, and is none unless
  // the cause is a sunset.
  sunset: Date?,
}

pub Reliance is Shown {
  fn text(self) -> Text {
    ending = if @due is some(due) { "{due}" } else { "with no sunset due" }
    "{@case} relies on {@edition} of {@provision}, {ending}"
  }
}

// Lists the cases that are grandfathered on this day, once for each such provision. `cases` maps
// each case's id to its events, and the list follows its order.
pub fn Rulebook.still_relying(self, cases: Map<Text, List<Event>>, day: Date) -> List<Reliance> {
  claim never panics
  claim terminates

  // Each entry is a ruling's, and no grandfathered ruling is left out.
  claim every entry in result {
    cases.get(entry.case) is some(events)
      and any each in @decide(events, day) { is_entry_for(entry, each) }
  }

  claim every case, events in cases {
    every each in @decide(events, day) {
      if each.governing?.status == :grandfathered {
        any entry in result { entry.case == case and is_entry_for(entry, each) }
      }
    }
  }

  claim has_no_repeats(result)

  var found = List<Reliance>()
  for case, events in cases {
    invariant has_no_repeats(found) and every entry in found { not _rest.has(entry.case) }

    for at, each in @decide(events, day) {
      invariant every entry in found {
        entry.case != case or any done in 0..at { entry.provision == @schedules[done].name }
      }

      if each.governing is some(governing) and governing.status is :grandfathered {
        found.push(Reliance {
          case,
          provision: each.provision,
          edition: governing.edition,
          due: each.due,
          sunset: each.sunset,
        })
      }
    }
  }

  found
}

spec fn is_entry_for(entry: Reliance, source: Ruling) -> Bool {
  entry.provision == source.provision
    and source.governing == Governing { edition: entry.edition, status: :grandfathered }
    and entry.due == source.due
    and entry.sunset == source.sunset
}

spec fn has_no_repeats(entries: [Reliance]) -> Bool {
  every i in 0..entries.size {
    every j in 0..i {
      entries[i].case != entries[j].case or entries[i].provision != entries[j].provision
    }
  }
}
