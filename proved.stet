// The referee's laws that span several calls. This file is only here for its proofs.
import ./quiz/board { Board, Command }
import ./quiz/referee { Referee }
import ./wire/scanner { Press }

// Everything that can be done to a referee.
pub type Step = command(Command, Int) | judge(List<Press>) | pass_time(Int)

// Returns true if the step was a command that was obeyed.
fn take_step(edit referee: Referee, step: Step) -> ignorable Bool {
  match step {
    :command(command, now) => return referee.command(command, now)
    :judge(waiting) => referee.judge(waiting)
    :pass_time(now) => referee.pass_time(now)
  }

  false
}

// Whether two boards differ in nothing but when a running countdown ends.
fn is_same_but_for_deadline(board: Board, other: Board) -> Bool {
  are_both_open = board.phase is :open(_, _) and other.phase is :open(_, _)
  board == if are_both_open { Board { ..other, phase: board.phase } } else { other }
}

// Whatever follows a ruling, including other rulings that are undone first, its own undo is obeyed.
// It brings back the time that was left and the whole board: the scores, the stakes, and who was
// answering, tied or already wrong.
pub fn undo_is_exact(edit referee: Referee, ruling: Command, at: Int, steps: [Step]) -> Bool {
  require ruling is :correct | :wrong | :choose(_) | :scrap

  claim result

  before = referee.board
  if not referee.command(ruling, at) { return referee.board == before }

  var later_rulings = 0
  for step in steps {
    invariant referee.can_go_back_to(before, at, later_rulings)

    was_obeyed = take_step(edit referee, step)
    if step is :command(:undo, now) {
      if later_rulings == 0 {
        return was_obeyed
          and is_same_but_for_deadline(referee.board, before)
          and referee.board.time_left(now) == before.time_left(at)
      }

      later_rulings -= 1
    } else if was_obeyed and step is :command(:correct | :wrong | :choose(_) | :scrap, _) {
      later_rulings += 1
    }
  }

  true
}

// Whatever follows an early press, its podium isn't eligible until the whole lockout has passed,
// even if the next press is measured 150 ns late.
pub fn lockout_is_served(edit referee: Referee, early: Press, steps: [Step], next: Press) -> Bool {
  require referee.board.phase is :reading
  require next.podium == early.podium, next.at - 150 < early.at + referee.lockout
  require every step in steps {
    if step is :judge(waiting) { waiting.size > 0 and waiting[0].at >= early.at }
  }

  claim result

  referee.judge([early])
  for step in steps {
    invariant referee.locked_until[early.podium] is some(end) and end >= early.at + referee.lockout

    take_step(edit referee, step)
  }

  referee.rejection(next) is not none
}
