// What the host can tell the studio to do, and why it may refuse.
import ../wire/podium { Podium }
import ../wire/timing { Nanos }

// `time` is how long the buzzers stay open in all. A wrong answer loses `penalty` points.
pub data Question { points: u32, penalty: u32 = 0, time: Nanos }

pub type Command =
  | ask(Question)   // The host starts to read a question.
  | open            // The buzzers open, and the countdown starts.
  | choose(Podium)  // This one of the tied podiums answers.
  | correct
  | wrong
  | scrap  // The question is thrown out.
  | undo   // The quiz goes back to just before the latest ruling that still stands.

  // These are the appeals. Each has the number of its question.
  | allow(Int, Podium)     // The podium's wrong answer becomes correct.
  | disallow(Int, Podium)  // Its correct answer becomes wrong.
  | strike(Int)            // None of the answers count.

pub data TimedCommand { at: Int, command: Command }

pub fn Command.is_ruling(self) -> Bool {
  match self {
    :choose(_) | :correct | :wrong | :scrap | :allow(_, _) | :disallow(_, _) | :strike(_) => true
    :ask(_) | :open | :undo => false
  }
}

// The number of the question that an appeal is on, or none for any other command.
pub fn Command.appealed(self) -> Int? {
  match self {
    :allow(number, _) | :disallow(number, _) | :strike(number) => number
    :ask(_) | :open | :choose(_) | :correct | :wrong | :scrap | :undo => none
  }
}

// Why a command wasn't obeyed.
pub type Refusal = out_of_turn | not_open_to_appeal
