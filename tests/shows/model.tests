// The studio has to agree with the plain quiz on every display, every entry of the log and every
// question's record.
import buzzer { Studio, millisecond, second }
import random
import ./hard_up_shows { hard_up_show }
import ./plain_quiz { Model }
import ./random_shows { random_show }
import ./script { give }

fn advance_both(edit studio: Studio, edit model: Model, to: Int) {
  // A display shows the moment 300 ns before the latest scan that's back.
  readout_time = studio.settle_time() - millisecond - 450
  model.play_until((to - readout_time).round_down(millisecond) - 300)
  expect studio.advance(to) == model.display()
  expect studio.log() == model.log
  for number in 0..=model.asked + 1 { expect studio.record(number) == model.record(number) }
}

test "a show goes as the plain quiz says, on any cables, however it's advanced" (seed: u32) {
  var rng = random.new(seed)
  show = random_show(edit rng, stop_at_zero: each(false, true))
  var studio = Studio(show.cables, show.settings), model = Model(show), previous_at = 0
  for input in show.inputs {
    // The first of these stops partway through the burst before.
    stops = [
      previous_at + studio.settle_time() - millisecond / 2,
      input.at - rng.below(input.at - previous_at + 1),
    ]
    for stop in stops {
      if studio.now <= stop <= input.at and rng.chance(0.4) {
        advance_both(edit studio, edit model, stop)
      }
    }

    previous_at = input.at
    give(edit studio, input)
  }

  advance_both(edit studio, edit model, 60 * second)
  expect model.presses.is_empty() and model.commands.is_empty()
  expect studio.log().map(entry => entry.at).is_sorted()
}

test "a show goes the same, however far ahead and in whatever order the host gives it" (seed: u32) {
  var rng = random.new(seed)
  show = random_show(edit rng)

  // Commands for the same time are given together, so they keep their order.
  var notice = Map<Int, Int>()
  for input in show.inputs {
    notice[input.at] = if rng.chance(0.5) { 0 } else { rng.below(input.at) }
  }

  schedule = show.inputs.map(input => {
    (if input.action is :command(_) { input.at - notice[input.at] } else { input.at }, input)
  })

  var studio = Studio(show.cables, show.settings), model = Model(show)
  for (given_at, input) in schedule.sorted_by(step => step.0) {
    if given_at >= studio.settle_time() and rng.chance(0.2) {
      advance_both(edit studio, edit model, given_at)
    }

    expect give(edit studio, input) succeeds
  }

  advance_both(edit studio, edit model, 60 * second)
}

test "a show whose scores keep stopping at zero goes as the plain quiz says" (seed: u32) {
  var rng = random.new(seed)
  show = hard_up_show(edit rng)
  var studio = Studio(show.cables, show.settings), model = Model(show)
  for input in show.inputs {
    give(edit studio, input)
    advance_both(edit studio, edit model, input.at + studio.settle_time())
  }

  expect not studio.log().any(entry => entry.event is :scored(_, score) and score < 0)
}
