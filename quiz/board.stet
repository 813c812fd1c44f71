// Where the quiz stands, and how the host's commands change that.
import ../wire/podium { Podium }
import ../wire/scanner { Press }
import ../wire/timing { Nanos }

// `time` is how long the buzzers stay open in all. A wrong answer loses `penalty` points.
pub data Question { points: u32, penalty: u32 = 0, time: Nanos }

pub type Command =
  | ask(Question)   // The host starts to read a question.
  | open            // The buzzers open, and the countdown starts.
  | choose(Podium)  // This one of the tied podiums answers.
  | correct
  | wrong
  | scrap  // The question is thrown out.
  | undo   // The quiz goes back to just before the latest ruling that still stands.

  // These are the appeals. Each has the number of its question.
  | allow(Int, Podium)     // The podium's wrong answer becomes correct.
  | disallow(Int, Podium)  // Its correct answer becomes wrong.
  | strike(Int)            // None of the answers count.

pub data TimedCommand { at: Int, command: Command }

pub fn Command.is_ruling(self) -> Bool {
  match self {
    :choose(_) | :correct | :wrong | :scrap | :allow(_, _) | :disallow(_, _) | :strike(_) => true
    :ask(_) | :open | :undo => false
  }
}

// The number of the question that an appeal is on, or none for any other command.
pub fn Command.appealed(self) -> Int? {
  match self {
    :allow(number, _) | :disallow(number, _) | :strike(number) => number
    :ask(_) | :open | :choose(_) | :correct | :wrong | :scrap | :undo => none
  }
}

// The presses that won the race, and which of them is answering. In a tie, none is yet.
pub data Buzz { at: Int, contenders: List<Press>, answering: Podium? }

pub type Phase =
  | idle
  | reading
  | open(Int, Int)  // These are when the buzzers last opened, and when the countdown reaches 0.
  | buzzed(Buzz)

pub type TimeLeft = Int where it >= 0

pub data Board {
  scores: List<Int>,

  // The current question's number, or 0 before the first. The referee gives the numbers out.
  number: Size = 0,
  stakes: Question = Question { points: 0, time: 0 },
  answered_wrong: List<Podium> = [],
  phase: Phase = :idle,

  // What the countdown showed when it was last set or stopped.
  stopped_clock: TimeLeft = 0,
}

pub fn Buzz.new(at: Int, take contenders: List<Press>) -> Buzz {
  answering = if contenders is [only] { some(only.podium) } else { none }
  Buzz { at, contenders, answering }
}

pub fn Buzz.has(self, podium: Podium) -> Bool { @contenders.any(press => press.podium == podium) }

pub fn Board.answering(self) -> Podium? {
  if @phase is :buzzed(buzz) { buzz.answering } else { none }
}

pub fn Board.time_left(self, now: Int) -> Int {
  if @phase is :open(_, deadline) { max(deadline - now, 0) } else { @stopped_clock }
}

pub fn Board.is_counting_down(self, now: Int) -> Bool {
  @phase is :open(_, deadline) and now < deadline
}

// Stops the countdown if it's running, and moves on to another phase.
pub fn Board.stop_clock(edit self, now: Int, take next: Phase) {
  @stopped_clock = @time_left(now)
  @phase = next
}

// Carries on as if no time had passed between `paused_at` and `now`.
pub fn Board.resume(edit self, paused_at: Int, now: Int) {
  if @phase is :open(_, _) { @phase = :open(now, now + @time_left(paused_at)) }
}

// Returns false if the command makes no sense in this phase.
pub fn Board.obey(edit self, command: Command, now: Int) -> Bool {
  claim result or self == old self

  // As a tie passes down its podiums, margins and the grace still run from its first press.
  claim if @phase is :buzzed(buzz) { old @phase is :buzzed(before) and buzz.at == before.at }

  match command {
    :ask(question) => {
      if @phase is not :idle { return false }
      self = Board {
        scores: @scores,
        stakes: question,
        phase: :reading,
        stopped_clock: question.time,
      }
    }
    :open => {
      if @phase is not :reading { return false }
      @phase = :open(now, now + @stopped_clock)
    }
    :choose(podium) => {
      :buzzed(buzz) = @phase else return false
      if buzz.answering is not none or not buzz.has(podium) { return false }
      @phase = :buzzed(Buzz { ..buzz, answering: podium })
    }
    :correct => {
      podium = @answering() else return false
      @scores[podium] += @stakes.points
      @phase = :idle
    }
    :wrong => {
      :buzzed(buzz) = @phase else return false
      podium = buzz.answering else return false
      @scores[podium] -= @stakes.penalty
      @answered_wrong.push(podium)
      @phase = @phase_after_wrong_answer(buzz, now)
    }
    :scrap => {
      if @phase is :idle { return false }
      @stop_clock(now, :idle)
    }
    :undo | :allow(_, _) | :disallow(_, _) | :strike(_) =>
      panic("a board has no past, so the referee handles undos and appeals")
  }

  true
}

// The rest of a tie pressed ahead of everyone else, so they answer before the buzzers reopen.
fn Board.phase_after_wrong_answer(self, buzz: Buzz, now: Int) -> Phase {
  others = buzz.contenders.filter(press => press.podium != buzz.answering)
  if not others.is_empty() { return :buzzed(Buzz(buzz.at, others)) }
  if @answered_wrong.size == @scores.size { :idle } else { :open(now, now + @stopped_clock) }
}
