// What has happened to a case.
import time { Date }
import ./terms/dates { first_date }

pub data Event { name: Text, date: Date }

// A case's events, indexed for lookup. Their order makes no difference, and nor do exact repeats.
pub type History {
  pub readonly events: Set<Event>,
  // Those that weren't added by `with_run_outs`.
  pub readonly recorded: ProofOnly<Set<Event>>,
  dates_by_name: Map<Text, List<Date>>,
}
  claim indexes(@dates_by_name, @events)
  claim every _, dates in @dates_by_name { dates.is_sorted() }

// Whether it has the date of each event under its name, and no other dates.
spec fn indexes(dates_by_name: Map<Text, List<Date>>, events: Set<Event>) -> Bool {
  (every name, dates in dates_by_name {
    every date in dates { events.has(Event { name, date }) }
  })
    and every event in events {
      dates_by_name.get(event.name) is some(dates) and dates.has(event.date)
    }
}

pub fn History.new(events: [Event]) -> History {
  claim identical(result.events, Set.of(events)) and identical(result.recorded, result.events)

  var dates_by_name = Map<Text, List<Date>>()
  for at, event in events {
    invariant every name, dates in dates_by_name {
      every date in dates { events.has(Event { name, date }) }
    }

    invariant every done in events[..at] {
      dates_by_name.get(done.name) is some(dates) and dates.has(done.date)
    }

    dates_by_name.get_or_insert(event.name, []).push(event.date)
  }

  for _, edit dates in dates_by_name { dates.sort() }
  distinct = Set.of(events)
  History { recorded: proof_only(distinct), events: distinct, dates_by_name }
}

// Returns the history with these events too, which are the days that clocks ran out.
pub fn History.with_run_outs(self, run_outs: [Event]) -> History {
  claim identical(result.recorded, @recorded)
  claim every event: Event {
    result.events.has(event) == (@events.has(event) or run_outs.has(event))
  }

  History { ..History.new(@events.keys() + run_outs), recorded: @recorded }
}

pub fn History.has(self, name: Str, date: Date) -> Bool { @events.has(Event { name, date }) }

// Returns the first of these events that happened on this day.
pub fn History.any_of(self, names: [Text], date: Date) -> Text? {
  names.first_where(name => @has(name, date))
}

// Returns each of these events that happened on this day.
pub fn History.all_of(self, names: [Text], date: Date) -> Set<Text> {
  claim every name: Text { result.has(name) == (names.has(name) and @has(name, date)) }

  Set.of(names.filter(name => @has(name, date)))
}

pub fn History.first(self, name: Str) -> Date? {
  claim result == first_date(@events, name)

  (try @dates_by_name.get(name)).first()
}

// Returns the event's first date on or after `start`.
pub fn History.first_from(self, name: Str, start: Date) -> Date? {
  claim if result is some(date) { start <= date and @events.has(Event { name, date }) }
  claim every event in @events {
    if event.name == name and start <= event.date { result is some(date) and date <= event.date }
  }

  dates = try @dates_by_name.get(name)
  dates.get(dates.partition_point(date => date < start))
}

// Returns the date of every event, in no particular order.
pub fn History.dates(self) -> List<Date> { @events.map(event => event.date) }

pub fn History.dates_of(self, name: Str) -> List<Date> {
  claim every event in @events { event.name != name or result.has(event.date) }

  @dates_by_name.get(name) else []
}
