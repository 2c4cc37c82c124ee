// Checks the printed dates behind a sunset as a customer would, without the model.
import editions { Event, Provision, Reason, Timeline }
import time { Date }
import ./helpers { date }
import ./worlds { Kind, some_world }

// Reads the event that follows these words, as in "after notice on 2024-02-01".
fn event_after(words: Str, line: Str) -> Event? {
  [name, "on", day, ..] = (try line.cut_text(words).1).words().list() else return none
  Event { name, date: date(day.trim_suffix(",")) }
}

// A deadline as it's printed, as in "90 days after notice on 2024-02-01".
data PrintedDeadline { count: Size, unit: Text, from: Event }

fn deadline_in(line: Str) -> PrintedDeadline? {
  from = try event_after(" after ", line)
  [.., number, unit] = line.cut_text(" after ").0.words().list() else return none
  PrintedDeadline { count: try Size.of(try number.replace(",", "").to_int()), unit, from }
}

// Returns the day that a customer would find on a calendar.
fn PrintedDeadline.day(self) -> Date {
  start = @from.date
  day = if @unit.starts_with("day") { start.plus_days(@count) } else { start.plus_months(@count) }
  day else panic("a world's spans end within the calendar")
}

fn has_happened(event: Event, history: [Event], timeline: Timeline) -> Bool {
  history.has(event)
    or timeline.reasons.has(Reason { date: event.date, finding: :clock(event.name, :ran_out) })
}

fn replaced(provision: Provision, name: Str) -> Date? {
  effective = (try provision.editions.first_where(each => each.name == name)).effective
  provision.editions.map(each => each.effective).filter(day => day > effective).min()
}

test "a sunset counts from an event that happened, and a waiver's came before it" {
  set_time_limit(120s)
  kind = each(Kind.all)
  for seed in kind.seeds() {
    world = some_world(kind, seed)
    for which, timeline in world.rulebook.timelines(world.history) {
      for reason in timeline.reasons {
        line = "{reason}"
        if line.contains(" is waived") {
          waiver = event_after(" since ", line) else panic("{line} gives no date")
          expect has_happened(waiver, world.history, timeline) and waiver.date < reason.date
        } else if line.contains(" sunsets ") and line.contains(" after ") {
          deadline = deadline_in(line) else panic("{line} gives no date")
          earliest = replaced(world.provisions[which], line.words().list()[1]) else panic("{line}")
          expect has_happened(deadline.from, world.history, timeline)
          expect (line, max(deadline.day(), earliest)) == (line, reason.date)
        }
      }
    }
  }
}

test "a ruling that's due to sunset counts from the same event as the sunset will" {
  set_time_limit(120s)
  kind = each(Kind.all)
  var count = 0
  for seed in kind.seeds() {
    world = some_world(kind, seed)
    for day in world.ruling_days[..16] {
      known = world.history.filter(event => event.date <= day)
      for which, ruling in world.rulebook.decide(world.history, day) {
        due = ruling.sunset else continue
        lines = world.rulebook.timelines(known)[which].reasons.map(reason => "{reason}")
        fallen = lines.filter(line => line.starts_with("{due}") and line.contains(" sunsets "))
        printed = deadline_in("{ruling}".lines()[0])
        expect (seed, fallen.map(line => deadline_in(line))) == (seed, [printed])
        if printed is some(deadline) {
          expect deadline.day() == due
          count += 1
        }
      }
    }
  }

  expect count >= 20
}
