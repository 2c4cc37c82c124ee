// Reads the printed reasons as the holder of a permit would, without the model.
import editions { CaseClock, Reason }
import time { Date }
import ./crowded_worlds { crowded_world_count, some_crowded_world }
import ./worlds { Kind, World, some_world }

fn lines_about(clock: CaseClock, day: Date, reasons: [Reason]) -> List<Text> {
  reasons
    .filter(
      reason => reason.date == day and reason.finding is :clock(name, _) and name == clock.name
    )
    .map(reason => "{reason}")
}

fn expect_starts_are_explained(world: World, seed: Int) {
  history = world.history
  for which, timeline in world.rulebook.timelines(history) {
    for clock in world.provisions[which].clocks {
      for start in history.filter(event => clock.starts.has(event.name)) {
        lines = lines_about(clock, start.date, timeline.reasons)
        counted = lines.any(line => line.contains(" starts "))
          or (clock.restarts.has(start.name) and lines.any(line => line.contains(" restarts ")))
        dismissals = lines.filter(line => line.contains(" {start.name} doesn't count as a start"))
        expect (seed, start, dismissals.size) == (seed, start, if counted { 0 } else { 1 })

        has_stop = history.any(event => event.date == start.date and clock.stops.has(event.name))
        why: Str = if has_stop { "has a stop" } else { "is running" }
        expect (seed, dismissals.filter(line => not line.ends_with(why))) == (seed, [])
      }
    }
  }
}

test "every start either gives the clock its span, or is said not to count, and why" {
  set_time_limit(120s)
  kind = each(Kind.clocks, Kind.revocations)
  for seed in kind.seeds() { expect_starts_are_explained(some_world(kind, seed), seed) }
}

test "every start in a crowded world is explained too" {
  set_time_limit(120s)
  for seed in 0..crowded_world_count { expect_starts_are_explained(some_crowded_world(seed), seed) }
}
