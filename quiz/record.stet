// What the crew can look up about a question.
import ./evidence { Entry }
import ./logbook { Logbook }
import ./sheet { Status }
import ./tally { Tally }

// `gains` has what the question now adds to each podium's score. `entries` are from the log.
pub data Record { status: Status, gains: List<Int>, entries: List<Entry> }

pub fn record_of(tally: Tally, log: Logbook, number: Int) -> Record? {
  if not 1 <= number <= tally.sheets.size { return none }
  Record {
    status: tally.sheets[number - 1].status,
    gains: tally.gains(number),
    entries: log.entries_of(number),
  }
}
