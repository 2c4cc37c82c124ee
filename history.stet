// What has happened to a case.
import time { Date }
import ./terms { first_date }

pub data Event { name: Text, date: Date }

// A case's events, indexed for lookup. Their order makes no difference, and nor do exact repeats.
pub type History { pub readonly events: Set<Event>, first_dates: Map<Text, Date> }
  claim every name, date in @first_dates {
    any event in @events { event.name == name and event.date == date }
  }
  claim every event in @events {
    @first_dates.get(event.name) is some(first) and first <= event.date
  }

pub fn History.new(events: [Event]) -> History {
  claim identical(result.events, Set.of(events))

  var first_dates = Map<Text, Date>()
  for at, event in events {
    invariant every name, date in first_dates {
      any done in events[..at] { done.name == name and done.date == date }
    }

    invariant every done in events[..at] {
      first_dates.get(done.name) is some(date) and date <= done.date
    }

    edit first = first_dates.get_or_insert(event.name, event.date)
    if event.date < first { first = event.date }
  }

  History { events: Set.of(events), first_dates }
}

pub fn History.has(self, name: Str, date: Date) -> Bool { @events.has(Event { name, date }) }

pub fn History.first(self, name: Str) -> Date? {
  claim result == first_date(@events, name)

  @first_dates.get(name)
}

// Returns the date of every event, in no particular order.
pub fn History.dates(self) -> List<Date> { @events.map(event => event.date) }
