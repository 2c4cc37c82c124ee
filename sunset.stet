// Works out when an edition's sunsets fall for one case.
import time { Date }
import ./history { History }
import ./rules { Sunset }
import ./schedule { Schedule }

pub data DatedSunset {
  sunset: Sunset,
  // The first day on which the old edition no longer governs.
  date: Date,
  // The event that spares the case, if it came in time.
  waived_by: Text?,
}

// Returns those of an edition's sunsets that have a date for this case.
pub fn dated_sunsets(schedule: Schedule, edition: Size, history: History) -> List<DatedSunset> {
  require edition < schedule.editions.size

  replaced = schedule.replaced(edition) else return []
  schedule.editions[edition].transition.sunsets.filter_map(sunset => {
    deadline = try deadline_of(sunset, replaced, history)
    is_waived =
      sunset.unless is some(event) and history.first(event) is some(date) and date < deadline
    DatedSunset {
      sunset,
      date: max(deadline, replaced),
      waived_by: if is_waived { sunset.unless } else { none },
    }
  })
}

fn deadline_of(sunset: Sunset, replaced: Date, history: History) -> Date? {
  match sunset.deadline {
    :replacement => replaced
    :on(date) => date
    :after(event, span) => span.end_from(try history.first(event))
  }
}
