// The undo history: how things stood before each ruling that still stands.
import ./board { Board }
import ./host { Refusal }
import ./scoring
import ./tally { Snapshot, Tally }

pub data Checkpoint { at: Int, board: Board, snapshot: Snapshot }

// Whether a board and a tally are as they were at the checkpoint, with any countdown resumed now.
pub spec fn Checkpoint.is_restored_in(self, board: Board, tally: Tally, now: Int) -> Bool {
  scoring.is_back_to(@snapshot.whole.sheets, tally.sheets)
    and tally.scores == @snapshot.whole.scores
    and board == Board { ..@board, phase: board.phase }
    and if @board.phase is :open(_, deadline) {
      board.phase is :open(start, end) and start == now and end == now + max(deadline - @at, 0)
    } else {
      board.phase == @board.phase
    }
}

pub type History { pub readonly checkpoints: List<Checkpoint> = [] }
  claim every checkpoint in @checkpoints {
    scoring.is_current(checkpoint.board, checkpoint.snapshot.whole.sheets)
  }

  // Saving one sheet is enough, since no other changes until the next checkpoint.
  claim every next in 1..@checkpoints.size {
    @checkpoints[next - 1].snapshot.can_restore(@checkpoints[next].snapshot.whole)
  }

// Whether the latest checkpoint has all that's needed to undo this tally's last ruling.
pub spec fn History.leads_to(self, tally: Tally) -> Bool {
  if @checkpoints.last() is some(checkpoint) { checkpoint.snapshot.can_restore(tally) }
}

pub fn History.new() -> History { History {} }

// Saves the board and the tally's snapshot from just before a ruling.
pub fn History.save(edit self, take board: Board, take snapshot: Snapshot, now: Int) {
  proved require @leads_to(snapshot.whole), scoring.is_current(board, snapshot.whole.sheets)

  @checkpoints.push(Checkpoint { at: now, board, snapshot })
}

// Takes back the latest ruling, and returns the number of the question that it was on.
pub fn History.undo(edit self, edit board: Board, edit tally: Tally, now: Int) -> Size
    fails Refusal {
  proved require @leads_to(tally), scoring.is_current(board, tally.sheets)

  checkpoint = @checkpoints.pop() else fail :out_of_turn
  number = checkpoint.snapshot.number
  tally.restore(checkpoint.snapshot, last_kept: checkpoint.board.number, current: board.number)
  board = checkpoint.board
  board.resume(checkpoint.at, now)
  number
}
