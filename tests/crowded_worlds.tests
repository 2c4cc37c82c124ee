// Few of the worlds in worlds.tests revoke anything at an awkward moment. These are crowded with
// one short clock's events, so that many do. Each has one provision, which is a permit.
import editions { CaseClock, Event, Extension, Provision, Rulebook, Span }
import random { Rng }
import ./helpers { date, events }
import ./permits { lapse_clock, permit }
import ./worlds { World }

pub const crowded_world_count = 2000

const names: List<Text> = [
  "renewed", "renewed", "extended", "extended", "extended", "revoked", "revoked", "inspection",
  "appealed", "decided", "completed",
]

fn some_span(edit rng: Rng) -> Span {
  if rng.below(4) == 0 { :months(1) } else { :days(rng.below(15)) }
}

fn some_permit(edit rng: Rng) -> Provision {
  extensions = List.filled_by(1 + rng.below(2), _ => Extension {
    event: "extended",
    span: some_span(edit rng),
    limit: 1 + rng.below(2),
  })

  permit([CaseClock { ..lapse_clock(), span: :days(1 + rng.below(8)), extensions }])
}

pub fn some_crowded_world(seed: Int) -> World {
  var rng = random.new(u64(seed))
  calendar = date("2025-01-20").through(date("2025-08-31"))
  busy_days = calendar[..25]
  history = events(["2025-01-20 applied", "2025-01-20 issued"]) + List.filled_by(25, _ => Event {
    name: names[rng.below(names.size)],
    date: busy_days[rng.below(busy_days.size)],
  })

  provisions: List<Provision> = [some_permit(edit rng)]
  rulebook = Rulebook.new(provisions) catch e { panic("{e}") }
  World { provisions, rulebook, history, calendar, ruling_days: busy_days }
}
