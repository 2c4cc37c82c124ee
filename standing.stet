// Where one case stands under one provision, and how a day changes that.
import time { Date }
import ./history { History }
import ./reason { Finding }
import ./schedule { Schedule }

pub type Status =
  // The edition in force governs.
  | current
  // An edition that has been replaced governs.
  | grandfathered

pub type Standing {
  pub readonly schedule: read Schedule,
  // The position of the edition in force.
  pub readonly current: Size,
  // The position of the edition that the case is entitled to.
  pub readonly held: Size,
} where held <= current < schedule.editions.size

pub fn Standing.new(schedule: Schedule, day: Date) -> Standing? {
  current = try schedule.in_force(day)
  Standing { schedule, current, held: current }
}

pub fn Standing.status(self) -> Status {
  if @held < @current { :grandfathered } else { :current }
}

// Returns the name of the edition that governs.
pub fn Standing.governing(self) -> Str { @schedule.editions[@held].name }

// Applies one day, and returns what it found. Days must come in order, and one may be skipped only
// if it has no event and nothing in the schedule falls on it.
pub fn Standing.advance(edit self, history: History, day: Date) -> List<Finding> {
  var findings = List<Finding>()
  was = @status()
  @follow_editions(day, edit findings)

  trigger = @schedule.trigger
  if history.has(trigger, day) and history.first(trigger) != day {
    findings.push(:triggered_again(trigger))
  }

  if @status() is :grandfathered and was is not :grandfathered {
    findings.push(:grandfathered(@governing()))
  }

  findings
}

fn Standing.follow_editions(edit self, day: Date, edit findings: List<Finding>) {
  if @schedule.in_force(day) is some(newest) and newest > @current {
    @current = newest
    findings.push(:took_effect(@schedule.editions[newest].name))
  }
}
