// What the crew can look up about a question.
import ./evidence { Entry }
import ./referee { Referee }
import ./sheet { Status }

// `gains` has what the question now adds to each podium's score. `entries` are from the log.
pub data Record { status: Status, gains: List<Int>, entries: List<Entry> }

pub fn record_of(referee: Referee, number: Int) -> Record? {
  claim if result is some(record) {
    record.entries == referee.log.filter(entry => entry.question == number)
  }

  proof evidence.indexes_find_every_entry(referee.log, number)
  if not 1 <= number <= referee.sheets.size { return none }
  sheet = referee.sheets[number - 1]
  Record {
    status: sheet.status,
    gains: sheet.gains(referee.board.scores.size),
    entries: referee.entry_indexes[number - 1].map(index => referee.log[index]),
  }
}
