// Terms for the claims about which rules are refused.
// They're never compiled, and call none of the code that they judge, so one slip can't change both.
import ../rules { CaseClock, Edition, Provision, Sunset, Window }
import ../watch { is_listed_by }
import ./dates { is_zero }

// Whether the provision has one of the flaws that README.md lists.
pub spec fn has_flaw(provision: Provision) -> Bool {
  editions = provision.editions
  editions.size == 0
    or has_clash(editions)
    or any edition in editions { has_dead_clause(edition, editions) }
    or has_bad_clock(provision.clocks)
}

pub spec fn has_clash(editions: [Edition]) -> Bool {
  any i in 0..editions.size {
    any j in 0..i {
      editions[j].name == editions[i].name or editions[j].effective == editions[i].effective
    }
  }
}

pub spec fn has_dead_clause(edition: Edition, editions: [Edition]) -> Bool {
  (any each in edition.transition.opt_ins { never_opens(each.window, edition, editions) })
    or (any each in edition.transition.forfeitures {
      never_opens(each.window, edition, editions)
        or any cure in each.reinstatements { cure.event == each.event }
    })
    or any each in edition.transition.sunsets {
      waives_itself(each)
        or (each.window is some(window) and never_opens(window, edition, editions))
    }
}

// Whether the window closes before its `from`, or if it has none, before the edition is replaced.
spec fn never_opens(window: Window, edition: Edition, editions: [Edition]) -> Bool {
  last = window.through else return false
  if window.from is some(first) { return last < first }
  (any other in editions { edition.effective < other.effective }) and every other in editions {
    other.effective <= edition.effective or last < other.effective
  }
}

pub spec fn has_self_waiver(editions: [Edition]) -> Bool {
  any edition in editions {
    any sunset in edition.transition.sunsets { waives_itself(sunset) }
  }
}

pub spec fn waives_itself(sunset: Sunset) -> Bool {
  sunset.deadline is :after(event, _) and sunset.unless == event
}

pub spec fn has_bad_clock(clocks: [CaseClock]) -> Bool {
  opaque

  any i, clock in clocks {
    is_zero(clock.span)
      or clock.starts.size == 0
      or (any j in 0..i { clocks[j].name == clock.name })
      or (any event in clock.starts { clock.stops.has(event) })
      or (any pause in clock.pauses { pause.begins == pause.ends })
      or any other in clocks { is_listed_by(clock, other.name) }
  }
}
