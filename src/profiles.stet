// The shape of a cycle, minute by minute.
import ./machines { Watts }
import ./power { PowerLog }
import ./times { Span }

pub data Minute {
  watts: Watts,  // The highest reading, since a drum stops for a few seconds when it turns around.
  work: Span?,   // From the first work in the minute to the last.
  end: Moment,
}

// Returns each minute of a span that begins and ends with a reading. They're counted back from the
// end, so that the last is a whole one.
pub fn profile(log: PowerLog, span: Span) -> List<Minute> {
  last = span.length() / 1m
  var minutes = List<Minute>()
  for reading in log.readings_in(span) {
    position = last - (span.end - reading.at) / 1m
    while minutes.size <= position {
      // A minute with no reading is taken to be like the one before it.
      watts = if minutes.size < position { minutes[minutes.size - 1].watts } else { reading.watts }
      minutes.push(Minute { watts, work: none, end: span.end - 1m * (last - minutes.size) })
    }

    edit minute = minutes[position]
    minute.watts = max(minute.watts, reading.watts)
    if log.is_work(reading) {
      minute.work = Span { start: minute.work?.start else reading.at, end: reading.at }
    }
  }

  minutes
}

pub fn first_work(minutes: [Minute]) -> Moment {
  minutes[0].work?.start else panic("a run begins with work")
}
