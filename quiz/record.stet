// What the crew can look up about a question.
import ./evidence { Entry }
import ./referee { Referee }
import ./sheet { Status }

// `gains` has what the question now adds to each podium's score. `entries` are from the log.
pub data Record { status: Status, gains: List<Int>, entries: List<Entry> }

pub fn record_of(referee: Referee, number: Int) -> Record? {
  if not 1 <= number <= referee.tally.sheets.size { return none }
  Record {
    status: referee.tally.sheets[number - 1].status,
    gains: referee.tally.gains(number),
    entries: referee.log.entries_of(number),
  }
}
