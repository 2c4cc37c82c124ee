// Chooses which edition of each provision governs a case, and says why.

pub module

must only panic explicitly

import ./rules
import ./schedule { Schedule }

pub type Provision = rules.Provision
pub type Edition = rules.Edition
pub type InvalidRules = schedule.InvalidRules
pub type Flaw = schedule.Flaw

// Provisions that have been checked. It keeps nothing about any case.
pub type Rulebook { schedules: List<Schedule> }

pub fn Rulebook.new(provisions: [Provision]) -> Rulebook fails InvalidRules {
  var schedules = List<Schedule>(), names = Set<Text>()
  for provision in provisions {
    if names.has(provision.name) {
      fail InvalidRules { provision: provision.name, flaw: :duplicate_provision }
    }

    names.add(provision.name)
    schedules.push(Schedule.new(provision))
  }

  Rulebook { schedules }
}
