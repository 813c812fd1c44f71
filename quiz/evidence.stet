// The evidence log: every press and command, and what came of it.
import ../wire/podium { Podium }
import ../wire/scanner { Press }
import ./board { Command }

// Why a press didn't win.
pub type Rejection =
  | closed           // No question was open.
  | early(Int)       // The buzzers weren't open yet, so the podium is locked out until this time.
  | locked_out(Int)  // The podium was serving a lockout that ends at this time.
  | already_answered
  | beaten(Int)  // It came this long after the first eligible press.

pub type Event =
  | measured(Podium, Int)  // The number is the podium's delay from the desk.
  | won(Press)
  | tied(List<Press>)
  | rejected(Press, Rejection)
  | time_up
  | obeyed(Command, Int)  // The number is what the countdown showed afterward.
  | refused(Command)
  | scored(Podium, Int)  // The number is the podium's new score.

pub data Entry { at: Int, event: Event }
