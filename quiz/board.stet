// Where the quiz stands, and how the host's commands change that.
import ../wire/podium { Podium }
import ../wire/scanner { Press }
import ../wire/timing { Nanos }

// `time` is how long the buzzers stay open in all.
pub data Question { time: Nanos }

pub type Command =
  | ask(Question)  // The host starts to read a question.
  | open           // The buzzers open, and the countdown starts.

// The presses that won the race, and which of them is answering. In a tie, none is yet.
pub data Buzz { at: Int, contenders: List<Press>, answering: Podium? }

pub type Phase =
  | idle
  | reading
  | open(Int)  // This holds the time at which the countdown reaches 0.
  | buzzed(Buzz)

pub data Board {
  phase: Phase = :idle,

  // What the countdown showed when it was last set or stopped.
  stopped_clock: Int = 0,
}

pub fn Buzz.new(at: Int, take contenders: List<Press>) -> Buzz {
  answering = if contenders is [only] { some(only.podium) } else { none }
  Buzz { at, contenders, answering }
}

pub fn Board.time_left(self, now: Int) -> Int {
  if @phase is :open(deadline) { max(deadline - now, 0) } else { @stopped_clock }
}

// Stops the countdown if it's running, and moves on to another phase.
pub fn Board.stop_clock(edit self, now: Int, take next: Phase) {
  @stopped_clock = @time_left(now)
  @phase = next
}

// Returns false if the command makes no sense in this phase.
pub fn Board.obey(edit self, command: Command, now: Int) -> Bool {
  claim result or self == old self

  match command {
    :ask(question) => {
      if @phase is not :idle { return false }
      self = Board { phase: :reading, stopped_clock: question.time }
    }
    :open => {
      if @phase is not :reading { return false }
      @phase = :open(now + @stopped_clock)
    }
  }

  true
}
