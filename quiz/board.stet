// Where the current question stands, and how the host's commands change that.
import ../wire/podium { Podium }
import ../wire/scanner { Press }
import ../wire/timing { Nanos }
import ./host { Refusal }

// The presses that won the race, and which of them is answering. In a tie, none is yet.
pub data Buzz { at: Int, contenders: List<Press>, answering: Podium? }

pub type Phase =
  | idle
  | reading
  | open(Int, Int)  // These are when the buzzers last opened, and when the countdown reaches 0.
  | buzzed(Buzz)

pub type TimeLeft = Int where it >= 0

pub data Board {
  podium_count: Size,

  // The current question's number, or 0 before the first.
  number: Size = 0,
  answered_wrong: List<Podium> = [],
  phase: Phase = :idle,

  // What the countdown showed when it was last set or stopped.
  stopped_clock: TimeLeft = 0,
}

pub fn Buzz.new(at: Int, take contenders: List<Press>) -> Buzz {
  answering = if contenders is [only] { some(only.podium) } else { none }
  Buzz { at, contenders, answering }
}

pub fn Buzz.has(self, podium: Podium) -> Bool { @contenders.any(press => press.podium == podium) }

pub fn Board.answering(self) -> Podium? {
  if @phase is :buzzed(buzz) { buzz.answering } else { none }
}

pub fn Board.time_left(self, now: Int) -> Int {
  if @phase is :open(_, deadline) { max(deadline - now, 0) } else { @stopped_clock }
}

pub fn Board.is_counting_down(self, now: Int) -> Bool {
  @phase is :open(_, deadline) and now < deadline
}

// Stops the countdown if it's running, and moves on to another phase.
pub fn Board.stop_clock(edit self, now: Int, take next: Phase) {
  @stopped_clock = @time_left(now)
  @phase = next
}

// Carries on as if no time had passed between `paused_at` and `now`.
pub fn Board.resume(edit self, paused_at: Int, now: Int) {
  if @phase is :open(_, _) { @phase = :open(now, now + @time_left(paused_at)) }
}

// Each of the host's moves fails, and changes nothing, if it makes no sense in this phase.

pub fn Board.ask(edit self, number: Size, time: Nanos) fails Refusal {
  if @phase is not :idle { fail :out_of_turn }
  self = Board { podium_count: @podium_count, number, phase: :reading, stopped_clock: time }
}

pub fn Board.open(edit self, now: Int) fails Refusal {
  if @phase is not :reading { fail :out_of_turn }
  @phase = :open(now, now + @stopped_clock)
}

pub fn Board.choose(edit self, podium: Podium) fails Refusal {
  :buzzed(buzz) = @phase else fail :out_of_turn
  if buzz.answering is not none or not buzz.has(podium) { fail :out_of_turn }
  @phase = :buzzed(Buzz { ..buzz, answering: podium })
}

pub fn Board.scrap(edit self, now: Int) fails Refusal {
  if @phase is :idle { fail :out_of_turn }
  @stop_clock(now, :idle)
}

// Returns the podium that gave the answer.
pub fn Board.end_answer(edit self, is_correct: Bool, now: Int) -> Podium fails Refusal {
  :buzzed(buzz) = @phase else fail :out_of_turn
  podium = buzz.answering else fail :out_of_turn
  if is_correct {
    @phase = :idle
  } else {
    @answered_wrong.push(podium)
    @phase = @phase_after_wrong_answer(buzz, now)
  }

  podium
}

// The rest of a tie pressed ahead of everyone else, so they answer before the buzzers reopen.
fn Board.phase_after_wrong_answer(self, buzz: Buzz, now: Int) -> Phase {
  others = buzz.contenders.filter(press => press.podium != buzz.answering)
  if not others.is_empty() { return :buzzed(Buzz(buzz.at, others)) }
  if @answered_wrong.size == @podium_count { :idle } else { :open(now, now + @stopped_clock) }
}
