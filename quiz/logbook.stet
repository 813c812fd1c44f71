// Keeps the evidence log, and indexes it for the records and the cues.
import ./board { Board }
import ./evidence { Entry }
import ./fairness { Turn }

pub type Logbook {
  pub readonly entries: List<Entry> = [],

  // Where in the log the buzzers opened, or reopened with time left.
  pub readonly openings: Set<Size> = Set(),

  // Where each question's entries are in the log. Question 1's come first.
  indexes: List<List<Size>> = [],

  // How things stood as each entry was written.
  pub readonly turns: ProofOnly<List<Turn>> = proof_only([]),
}
  claim @turns.size == @entries.size
    and every index, turn in @turns { turn.entry == @entries[index] }
  claim every index: Size {
    @openings.has(index) == (@turns.get(index) is some(turn) and turn.is_opening())
  }

  // Each question's indexes find just the entries that belong to it.
  claim every entry in @entries { entry.question <= @indexes.size }
  claim every place, indexes in @indexes { indexes == indexes_of(@entries, place + 1) }

pub fn Logbook.new() -> Logbook { Logbook {} }

pub fn Logbook.add(edit self, take entry: Entry, board: Board, locked_until: [Int?]) {
  claim @entries == old @entries + [entry]
  claim identical(@turns, old @turns + [Turn { entry, board, locked_until }])

  if entry.event is :obeyed(command, _) and (command is :open or board.is_counting_down(entry.at)) {
    @openings.add(@entries.size)
  }

  if entry.question > 0 {
    @indexes.grow_to(entry.question, [])
    @indexes[entry.question - 1].push(@entries.size)
  }

  @turns = proof_only(@turns + [Turn { entry, board, locked_until }])
  @entries.push(entry)
}

// The entries that belong to a question, in order.
pub fn Logbook.entries_of(self, number: Int) -> List<Entry> {
  require number >= 1

  claim result == @entries.filter(entry => entry.question == number)

  proof indexes_find_every_entry(@entries, number)
  indexes = @indexes.get(number - 1) else return []
  indexes.map(index => @entries[index])
}

// Where in the log a question's entries are.
spec fn indexes_of(log: [Entry], number: Int) -> [Int] {
  claim every index in result { 0 <= index < log.size and log[index].question == number }

  last = log.last() else return []
  earlier = indexes_of(log[..log.size - 1], number)
  if last.question == number { earlier + [log.size - 1] } else { earlier }
}

proof fn indexes_find_every_entry(log: [Entry], number: Int) {
  spec entries = log.filter(entry => entry.question == number)

  claim indexes_of(log, number).size == entries.size
  claim every place, index in indexes_of(log, number) { entries.get(place) == log[index] }

  if log.size > 0 { indexes_find_every_entry(log[..log.size - 1], number) }
}
