// Asks the package about one case under one provision. Each question takes the provision, then the
// history, as lines such as "2021-03-01 signed_up", and then any day. prices.tests and
// permits.tests have the provisions that the tests share.
import editions { ClockState, Edition, Event, Provision, Reliance, Rulebook, Ruling, Timeline }
import time { Date }

pub fn date(text: Str) -> Date { Date.read(text) else panic("{text} isn't a date") }

pub fn edition(name: Str, effective: Str) -> Edition {
  Edition { name, effective: date(effective) }
}

pub fn events(lines: [Str]) -> List<Event> {
  lines.map(line => {
    (day, name) = line.cut(' ')
    Event { name: name else panic("{line} has no name"), date: date(day) }
  })
}

// Returns what the refusal of these rules says, or "accepted".
pub fn refusal(provisions: [Provision]) -> Text {
  _ = Rulebook.new(provisions) catch e { return "{e}" }
  "accepted"
}

pub fn ruling_on(provision: Provision, history: [Str], day: Str) -> Ruling {
  Rulebook.new([provision]).decide(events(history), date(day))[0]
}

// Returns the ruling as its reader would see it.
pub fn explained(provision: Provision, history: [Str], day: Str) -> Text {
  "{ruling_on(provision, history, day)}"
}

// Returns the ruling's first line, which says what governs and what's due.
pub fn headline(provision: Provision, history: [Str], day: Str) -> Text {
  explained(provision, history, day).lines()[0]
}

// Returns just the edition and the status, as in "A (grandfathered)".
pub fn answer(provision: Provision, history: [Str], day: Str) -> Text {
  "{ruling_on(provision, history, day).governing else return "none"}"
}

// Returns the state of the provision's first clock.
pub fn state_on(provision: Provision, history: [Str], day: Str) -> ClockState {
  ruling_on(provision, history, day).clocks[0].state
}

// Returns the list of cases on old editions, when this is the only case. Its id is Ann.
pub fn listed(provision: Provision, history: [Str], day: Str) -> List<Reliance> {
  cases: Map<Text, List<Event>> = Map.of_pairs([("Ann", events(history))])
  Rulebook.new([provision]).still_relying(cases, date(day))
}

pub fn timeline_of(provision: Provision, history: [Str]) -> Timeline {
  Rulebook.new([provision]).timelines(events(history))[0]
}

// Returns each period as its first day and its answer, as in "2025-01-01 A (grandfathered)".
pub fn periods(provision: Provision, history: [Str]) -> List<Text> {
  timeline_of(provision, history).periods.map(period => "{period.from} {period.governing}")
}

// Returns the timeline's reasons that are about a clock, as they're printed.
pub fn clock_reasons(provision: Provision, history: [Str]) -> List<Text> {
  timeline_of(provision, history).reasons
    .filter(reason => reason.finding is :clock(_, _))
    .map(reason => "{reason}")
}
