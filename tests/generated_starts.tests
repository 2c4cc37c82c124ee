// Reads the printed reasons as the holder of a permit would, without the model.
import editions { CaseClock, Event, Provision, Reason, Rulebook }
import time { Date }
import ./generated_revocations { history_count, some_case }
import ./worlds { some_world }

fn some_cases(seed: Int) -> List<(Provision, List<Event>)> {
  world = some_world(:months, seed)
  world.provisions.map(provision => (provision, world.history)) + [some_case(seed)]
}

fn lines_about(clock: CaseClock, day: Date, reasons: [Reason]) -> List<Text> {
  reasons
    .filter(
      reason => reason.date == day and reason.finding is :clock(name, _) and name == clock.name
    )
    .map(reason => "{reason}")
}

test "every start either gives the clock its span, or is said not to count, and why" {
  set_time_limit(120s)
  for seed in 0..history_count {
    for (provision, history) in some_cases(seed) {
      reasons = Rulebook.new([provision]).timelines(history)[0].reasons
      for clock in provision.clocks {
        for start in history.filter(event => clock.starts.has(event.name)) {
          lines = lines_about(clock, start.date, reasons)
          counted = lines.any(line => line.contains(" starts "))
            or (clock.restarts.has(start.name) and lines.any(line => line.contains(" restarts ")))
          dismissals = lines.filter(line => line.contains(" {start.name} doesn't count as a start"))
          expect (seed, start, dismissals.size) == (seed, start, if counted { 0 } else { 1 })

          has_stop = history.any(event => event.date == start.date and clock.stops.has(event.name))
          why: Str = if has_stop { "has a stop" } else { "is running" }
          expect (seed, dismissals.filter(line => not line.ends_with(why))) == (seed, [])
        }
      }
    }
  }
}
