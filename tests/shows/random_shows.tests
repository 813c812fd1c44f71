// Makes shows of close races, with any cables and settings.
import buzzer { Bounce, Command, Question, Settings, millisecond, second }
import random
import ./plain_quiz { Model }
import ./script { Action, Input, Show }

// Inputs come in bursts, at most two ticks apart, and lockouts and countdowns end in later bursts.
pub fn random_show(edit rng: random.Rng, stop_at_zero: Bool = false) -> Show {
  podium_count = [1, 2, 3, 3, 4, 6, 17][rng.below(7)]
  debounce_ms = [1, 5, 20, 33][rng.below(4)]

  // Times and delays are multiples of this. A coarse one often lands exactly on a boundary.
  grain = [1, 50, 100][rng.below(3)]

  // Every button has come to rest by the next burst.
  burst_period = (3 * debounce_ms + 5) * millisecond

  var inputs = List<Input>()
  for burst in 0..60 {
    var at = burst * burst_period + 999_400 + 100 * rng.below(4)
    var actions = random_commands(edit rng, podium_count, burst_period)
    for podium in 0..podium_count {
      actions.push(:press(podium, random_bounces(edit rng, debounce_ms * millisecond)))
    }

    rng.shuffle(edit actions)
    for action in actions[..rng.below(actions.size)] {
      at += grain * rng.below(200 / grain + 1)
      inputs.push(Input { at, action })
    }
  }

  longest_cable = 6 * millisecond / podium_count
  cables = List.filled_by(podium_count, _ => u32(grain * rng.below(longest_cable / grain)))

  // A grace ends within the race's own burst, or in a later one.
  grace = rng.below(3) * burst_period + 100 * rng.below(5)
  settings = Settings {
    lockout: rng.below(4) * burst_period,
    debounce_ms: u8(debounce_ms),
    grace,
    stop_at_zero,
  }

  var show = Show { cables, settings, inputs }
  if rng.chance(0.7) { add_appeals(edit rng, edit show, burst_period) }
  show
}

fn random_commands(edit rng: random.Rng, podium_count: Int, burst_period: Int) -> List<Action> {
  time = rng.below(4) * burst_period
  question = Question { points: u32(rng.below(30)), penalty: u32(rng.below(10)), time }
  ending = [Command.correct, :scrap, :undo][rng.below(3)]
  commands = [Command.ask(question), :open, :choose(rng.below(podium_count)), :wrong, ending]
  commands.map(command => Action.command(command))
}

// A blind appeal would seldom find an answer, so this plays the show to see what there is to
// appeal.
fn add_appeals(edit rng: random.Rng, edit show: Show, burst_period: Int) {
  var model = Model(show)
  for burst in 1..=60 {
    model.play_until(burst * burst_period)
    while rng.chance(if model.quiz.stage is :idle { 0.8 } else { 0.15 }) {
      command = random_second_thought(edit rng, model)
      model.command(command)
      show.inputs.push(Input { at: model.now, action: :command(command) })
    }
  }

  show.inputs.sort_by(input => input.at)
}

// A scrap ends the question, so that the appeals after it are in turn.
fn random_second_thought(edit rng: random.Rng, model: Model) -> Command {
  any_number = rng.below(model.asked + 2)
  any_podium = rng.below(model.quiz.scores.size + 1)
  if model.quiz.stage is not :idle and rng.chance(0.7) { return :scrap }

  var commands: List<Command> = [:undo, :strike(any_number), :allow(any_number, any_podium)]
  for number, round in model.quiz.rounds {
    for podium in round.podiums() {
      commands.append([:allow(number, podium), :disallow(number, podium)])
    }
  }

  commands[rng.below(commands.size)]
}

// Half of the breaks are the longest that's still a bounce.
fn random_bounces(edit rng: random.Rng, longest_break: Int) -> List<Bounce> {
  count = rng.below(3)
  List.filled_by(count, _ => {
    open = if rng.chance(0.5) { longest_break } else { rng.below(longest_break) }
    Bounce { closed: rng.below(millisecond), open }
  })
}

test "the random shows reach every kind of verdict and ruling" {
  var rng = random.new(0), lines = ""
  for _ in 0..20 {
    var model = Model(random_show(edit rng))
    model.play_until(60 * second)
    for entry in model.log { lines.add("{entry}\n") }
  }

  verdicts = [
    "first:", "tie,", "beaten by", "closed:", "early,", "still locked", "already answered",
    "already buzzed",
  ]
  rulings = ["podium 3, with", "correct, with", "wrong, with", "scrap, with", "undo, with"]
  appeals = [
    " allow podium 0 on question 2, with",
    "disallow podium 0 on question 2, with",
    "strike question 2, with",
    "not open to appeal",
  ]
  for words in verdicts[..] + rulings + appeals + ["time is up"] { expect lines.contains(words) }
}
