// What the crew can look up about a question.
import ./evidence { Entry }
import ./referee { Referee }
import ./sheet { Status }
import ./tally

// `gains` has what the question now adds to each podium's score. `entries` are from the log.
pub data Record { status: Status, gains: List<Int>, entries: List<Entry> }

pub fn record_of(referee: Referee, number: Int) -> Record? {
  if not 1 <= number <= referee.sheets.size { return none }
  Record {
    status: referee.sheets[number - 1].status,
    gains: tally.gains(referee.sheets, number, referee.board.scores.size, referee.stop_at_zero),
    entries: referee.log.entries_of(number),
  }
}
