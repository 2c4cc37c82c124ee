// The proofs and the model stop at a reason's data. This checks its words in random worlds, where
// they could say more than the data does: one event can have several roles, and may miss one but
// play another.
import editions { Event, Provision, Reason, Rulebook }
import ./worlds { Kind, some_world }

// An event can miss one edition's sunset and still count for another's, so each is a role.
const roles: List<Text> =
  ["trigger", "opt-in", "forfeiture", "reinstatement"] + List.filled_by(4, at => "sunset of E{at}")

// Gives each role its own events, such as "sold/opt-in" and "sold/forfeiture".
fn split_by_role(take provision: Provision) -> Provision {
  provision.trigger.add("/trigger")
  for edit edition in provision.editions {
    sunset_role = "/sunset of {edition.name}"
    for edit sunset in edition.transition.sunsets {
      if edit sunset.deadline is :after(event, _) { event.add(sunset_role) }
      if edit sunset.unless is some(event) { event.add(sunset_role) }
    }

    for edit opt_in in edition.transition.opt_ins { opt_in.event.add("/opt-in") }
    for edit forfeiture in edition.transition.forfeitures {
      forfeiture.event.add("/forfeiture")
      for edit cure in forfeiture.reinstatements { cure.event.add("/reinstatement") }
    }
  }

  provision
}

fn in_roles(event: Event, some_roles: [Text]) -> List<Event> {
  some_roles.map(role => Event { name: "{event.name}/{role}", date: event.date })
}

// Returns what a reader would take to have had no effect: the event in each role that the line
// names, or in every role if it names none.
fn dismissed_by(reason: Reason) -> List<Event> {
  name = match reason.finding {
    :outside_window(event, _) | :outside_sunset_window(event, _) | :triggered_again(event) => event
    else => return []
  }

  line = "{reason}"
  words = line.strip_prefix("{reason.date}: {name} ") else panic("{line} starts with its event")
  named = roles.filter(role => words.contains(role))
  in_roles(Event { name, date: reason.date }, if named.is_empty() { roles } else { named })
}

test "whatever a reason says had no effect can be left out, and every answer stays the same" {
  set_time_limit(120s)
  for seed in Kind.weeks.seeds() {
    world = some_world(:weeks, seed)
    history = world.history.flat_map(event => in_roles(event, roles))
    for which, timeline in world.rulebook.timelines(world.history) {
      split = Rulebook.new([split_by_role(world.provisions[which])])
      for reason in timeline.reasons {
        dismissed = dismissed_by(reason)
        if dismissed.is_empty() { continue }
        rest = history.filter(event => not dismissed.has(event))
        expect (seed, "{reason}", split.timelines(rest)[0].periods)
          == (seed, "{reason}", timeline.periods)
      }
    }
  }
}
