// Compares whole shows with a plain quiz that has no cables, stamps or scans.
//
// Every time and delay here is a whole number of ticks. A press is then always measured as 150 ns
// after it happened, so the two have to agree exactly.
import buzzer { Command, Entry, Question, Settings, Studio, millisecond, second }
import random

const podium_count = 3
const lockout = 40 * millisecond

type Action = press(Int) | command(Command)
data Input { at: Int, action: Action }

data Quiz {
  stage: Text = "idle",
  question: Question = Question { points: 0, time: 0 },
  time_left: Int = 0,
  scores: List<Int> = [0, 0, 0],
  was_wrong: List<Int> = [],
  buzzed: List<Int> = [],
  chosen: Int? = none,
}

data Model {
  quiz: Quiz = Quiz {},
  past: List<Quiz> = [],
  last_early: Map<Int, Int> = Map(),
  outcomes: List<Text> = [],
}

fn Input.counts_at(self) -> Int {
  if @action is :press(_) { @at + 150 } else { @at }
}

fn Model.play(edit self, inputs: [Input]) {
  var now = 0, judged = List<Input>()
  for input in inputs.sorted_by(each => each.counts_at()) {
    if @quiz.stage == "open" { @quiz.time_left -= input.counts_at() - now }
    if @quiz.time_left <= -150 { @quiz = Quiz { ..@quiz, stage: "idle", time_left: 0 } }
    now = input.counts_at()

    match input.action {
      :command(command) => {
        outcome = if @obey(command) { "{max(@quiz.time_left, 0)} left" } else { "refused" }
        @outcomes.push("{now} {command} {outcome}")
      }
      :press(_) if judged.has(input) => {}
      :press(podium) if @quiz.stage == "reading" => {
        @last_early[podium] = now
        @outcomes.push("{now} {podium} early")
      }
      :press(podium) if @may_buzz(podium, input.at) => judged.append(@race(input, inputs))
      :press(podium) => @outcomes.push("{now} {podium} lost")
    }
  }
}

fn Model.may_buzz(self, podium: Int, at: Int) -> Bool {
  if @last_early.get(podium) is some(early) and at - early < lockout { return false }
  @quiz.stage == "open" and not @quiz.was_wrong.has(podium)
}

// Returns the presses that won or tied.
fn Model.race(edit self, first: Input, inputs: [Input]) -> List<Input> {
  end = min(first.at + 300, first.counts_at() + @quiz.time_left)
  var leaders = List<Input>()
  for input in inputs {
    :press(podium) = input.action else continue
    if first.at <= input.at < end and @may_buzz(podium, input.at) {
      leaders.push(input)
      @quiz.buzzed.push(podium)
      @outcomes.push("{input.counts_at()} {podium} led")
    }
  }

  @quiz.stage = "buzzed"
  @quiz.time_left = max(@quiz.time_left, 0)
  leaders
}

fn Model.obey(edit self, command: Command) -> Bool {
  before = @quiz
  answering = if before.buzzed.size == 1 { some(before.buzzed[0]) } else { before.chosen }
  match command {
    :ask(question) if before.stage == "idle" => {
      @quiz = Quiz { stage: "reading", question, time_left: question.time, scores: before.scores }
    }
    :open if before.stage == "reading" => @quiz.stage = "open"
    :undo => @quiz = @past.pop() else return false
    :choose(podium) if answering is none and before.buzzed.has(podium) => @quiz.chosen = podium
    :scrap if before.stage != "idle" => @quiz.end()
    :correct if answering is some(podium) => {
      @quiz.scores[podium] += before.question.points
      @quiz.end()
    }
    :wrong if answering is some(podium) => {
      @quiz.scores[podium] -= before.question.penalty
      @quiz.was_wrong.push(podium)
      @quiz.buzzed.retain(other => other != podium)
      @quiz.chosen = none
      if @quiz.buzzed.is_empty() { @quiz.stage = "open" }
      if @quiz.was_wrong.size == podium_count { @quiz.end() }
    }
    else => return false
  }

  if command is :choose(_) | :scrap | :correct | :wrong {
    @past.push(Quiz { ..before, time_left: max(before.time_left, 0) })
  }

  true
}

fn Quiz.end(edit self) {
  self = Quiz { scores: @scores, time_left: max(@time_left, 0) }
}

fn outcomes_in(entry: Entry) -> List<Text> {
  match entry.event {
    :won(press) => ["{press.at} {press.podium} led"]
    :tied(presses) => presses.map(press => "{press.at} {press.podium} led")
    :rejected(press, :early(_)) => ["{press.at} {press.podium} early"]
    :rejected(press, _) => ["{press.at} {press.podium} lost"]
    :obeyed(command, left) => ["{entry.at} {command} {left} left"]
    :refused(command) => ["{entry.at} {command} refused"]
    :measured(_, _) | :time_up | :scored(_, _) => []
  }
}

// Inputs come in bursts a tick or two apart, and lockouts and countdowns end in later bursts.
fn random_show(edit rng: random.Rng) -> List<Input> {
  var inputs = List<Input>()
  for burst in 0..40 {
    question = Question { points: 10, penalty: 3, time: rng.below(4) * 20 * millisecond }
    var actions: List<Action> = [:press(0), :press(1), :press(2)]
    for command in [Command.ask(question), :open, :choose(rng.below(podium_count)), :wrong] {
      actions.push(:command(command))
    }

    actions.push(:command([Command.correct, :scrap, :undo][rng.below(3)]))
    rng.shuffle(edit actions)

    var at = burst * 20 * millisecond + 999_700
    for action in actions[..rng.below(actions.size)] {
      at += 100 * rng.below(3)
      inputs.push(Input { at, action })
    }
  }

  inputs
}

test "a show goes as the plain quiz says, on any cables, however it's advanced" (seed: u32) {
  var rng = random.new(seed), model = Model {}
  inputs = random_show(edit rng)
  model.play(inputs)

  cables = List.filled_by(podium_count, _ => u32(100 * rng.below(20_000)))
  var studio = Studio(cables, Settings { lockout, debounce_ms: 5 })
  for input in inputs {
    if rng.chance(0.3) {
      studio.advance(studio.now + rng.below(input.at - studio.now + 1))
    }

    match input.action {
      :press(podium) => studio.press(podium, input.at, hold: millisecond)
      :command(command) => studio.command(command, input.at)
    }
  }

  expect studio.advance(second).scores == model.quiz.scores
  expect studio.log().flat_map(outcomes_in).sorted() == model.outcomes.sorted()
  expect studio.log().map(entry => entry.at).is_sorted()
}
