// Makes shows whose scores keep stopping at zero, since a random show seldom appeals points that
// have since been lost.
import buzzer { Command, Question, Settings, millisecond, second }
import random
import ./plain_quiz { Model, appealed_by }
import ./script { Action, Input, Show }

// Two or three podiums answer every question at high penalties, and the host keeps changing the
// rulings.
pub fn hard_up_show(edit rng: random.Rng) -> Show {
  podium_count = 2 + rng.below(2)
  var actions = List<Action>()
  for asked in 1..=8 {
    question = Question { points: u32(rng.below(12)), penalty: u32(rng.below(20)), time: second }
    actions.append([:command(:ask(question)), :command(:open)])

    var podiums = List.filled_by(podium_count, podium => podium)
    rng.shuffle(edit podiums)
    for podium in podiums {
      actions.append([
        :press(podium, []),
        :command(if rng.chance(0.4) { :correct } else { :wrong }),
      ])
    }

    for _ in 0..8 {
      number = 1 + rng.below(asked)
      podium = rng.below(podium_count)
      actions.push(
        :command(if rng.chance(0.5) { :allow(number, podium) } else { :disallow(number, podium) })
      )
      if rng.chance(0.05) { actions.push(:command(:strike(number))) }
      if rng.chance(0.05) { actions.append([:command(:undo), :command(:scrap)]) }
    }
  }

  Show {
    cables: List.filled(podium_count, u32(500)),
    settings: Settings { stop_at_zero: true },
    inputs: List.filled_by(actions.size, index => Input {
      at: (index + 1) * 5 * millisecond,
      action: actions[index],
    }),
  }
}

test "the hard-up shows have appeals that raise, and that lower, what later wrong answers cost" {
  var rng = random.new(0), raising = List<Command>(), lowering = List<Command>()
  for _ in 0..100 {
    show = hard_up_show(edit rng)
    var model = Model(show)
    for input in show.inputs {
      before = model
      model.play_until(input.at)
      :command(command) = input.action else continue
      number = appealed_by(command) else continue
      if model.gained_after(number) < before.gained_after(number) { raising.push(command) }
      if model.gained_after(number) > before.gained_after(number) { lowering.push(command) }
    }
  }

  expect raising.any(appeal => appeal is :allow(_, _))
    and raising.any(appeal => appeal is :strike(_))
  expect lowering.any(appeal => appeal is :disallow(_, _))
    and lowering.any(appeal => appeal is :strike(_))
}
