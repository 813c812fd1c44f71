// Rules that any show has to keep. These don't ask the plain quiz what should happen, so they can
// catch a mistake that it shares with the studio.
import buzzer { Command, Display, Press, Question, Studio, millisecond, second }
import random
import ../helpers { all_gains }
import ./hard_up_shows { hard_up_show }
import ./plain_quiz { Model, Round }
import ./random_shows { random_show }
import ./script { Show, give }

fn studio_for(show: Show) -> Studio {
  var studio = Studio(show.cables, show.settings)
  for input in show.inputs { give(edit studio, input) }
  studio
}

fn settle(edit studio: Studio, command: Command) -> Display {
  studio.command(command, studio.now)
  studio.advance(studio.now + studio.settle_time())
}

// A new studio, in which just the answers that now count are given, and none is ever appealed.
fn retake(show: Show, model: Model) -> Studio {
  var studio = Studio(show.cables, show.settings)
  for number in 1..=model.asked {
    round = model.quiz.rounds.get(number)
      else Round { question: Question { points: 0, time: second } }
    for command in [Command.ask(round.question), :open] { studio.command(command, studio.now) }
    for podium in round.podiums() {
      is_correct = round.verdict(podium) else continue
      studio.press(podium, studio.now + millisecond)
      studio.advance(studio.now + 100 * millisecond)
      studio.command(if is_correct { :correct } else { :wrong }, studio.now)
    }

    _ = settle(edit studio, :scrap)
  }

  studio
}

// This reads only the log, as the crew would.
test "every press that wins or ties may really have come while the clock was running" (seed: u32) {
  var rng = random.new(seed)
  show = random_show(edit rng)
  var studio = studio_for(show)
  studio.advance(60 * second)

  var started_at = 0, deadline = 0
  for entry in studio.log() {
    if entry.event is :obeyed(_, time_left) {
      started_at = entry.at
      deadline = entry.at + time_left
    }

    leaders: List<Press> = match entry.event {
      :won(press) => [press]
      :tied(presses) => presses
      else => []
    }

    for press in leaders {
      expect max(press.at - 150, started_at) < min(press.at, deadline)
    }
  }
}

test "scores add up, and an appeal touches only its question and later costs until it's undone" (
  seed: u32,
) {
  var rng = random.new(seed)
  show = random_show(edit rng, stop_at_zero: each(false, true))
  var studio = studio_for(show)
  studio.command(:scrap, 10 * second)
  studio.advance(11 * second)

  for number in 1..=all_gains(studio).size {
    var appeals = List<Command>()
    for podium in 0..show.cables.size {
      appeals.append([:disallow(number, podium), :allow(number, podium)])
    }

    for appeal in appeals + [Command.strike(number)] {
      before = studio.advance(studio.now)
      gains_before = all_gains(studio)
      after = settle(edit studio, appeal)
      gains = all_gains(studio)
      expect after.stage == :idle and after.time_left == before.time_left
      expect gains[..number - 1] == gains_before[..number - 1]
      for later in number..gains.size {
        for podium, gain in gains[later] {
          gain_before = gains_before[later][podium]
          is_capped_cost = show.settings.stop_at_zero and gain <= 0 and gain_before <= 0
          expect gain == gain_before or is_capped_cost
        }
      }

      for podium, score in after.scores { expect score == gains.sum(row => row[podium]) }
      if show.settings.stop_at_zero { expect after.scores.all(score => score >= 0) }

      if after.refused.is_empty() and rng.chance(0.5) {
        expect settle(edit studio, :undo) == before
        expect all_gains(studio) == gains_before
      }
    }
  }
}

// The model only says which answers count here, so this doesn't rely on how it scores them.
test "a show with appeals ends as one that was ruled that way from the start" (seed: u32) {
  var rng = random.new(seed)
  var show = hard_up_show(edit rng)
  show.settings.stop_at_zero = each(false, true)
  var studio = studio_for(show), model = Model(show)
  model.play_until(60 * second)

  var unappealed = retake(show, model)
  expect studio.advance(60 * second).scores == unappealed.advance(60 * second).scores
  expect all_gains(studio) == all_gains(unappealed)
}
