// A reopening has to be as fair as the first opening.
import buzzer { Command, Settings, Studio, millisecond, second }
import ./helpers { leaders, question, rejections, studio_with_question }

// Podium 1 presses on both sides of podium 0's wrong answer, and podium 2 reacts to it in 200 ms.
fn hammer_through_an_answer(edit studio: Studio) {
  studio.press(0, 2 * second)
  studio.press(1, 4950 * millisecond)
  studio.command(:wrong, 5 * second)
  studio.press(1, 5090 * millisecond)
  studio.press(2, 5200 * millisecond)
}

test "hammering through an answer brings a lockout, and an honest reaction wins the reopening" {
  var studio = studio_with_question()
  hammer_through_an_answer(edit studio)
  expect studio.advance(6 * second).cues == [:open, :buzz, :too_early, :wrong, :open, :buzz]
  expect rejections(studio.log()) == [(1, :early(5_200_000_150)), (1, :locked_out(5_200_000_150))]
  expect leaders(studio.log()) == [0, 2]
}

test "a press within a longer grace is only beaten, and its podium can win the reopening" {
  var studio = studio_with_question(settings: Settings { grace: 3 * second })
  hammer_through_an_answer(edit studio)
  expect studio.advance(6 * second).cues == [:open, :buzz, :wrong, :open, :buzz]
  expect rejections(studio.log()) == [(1, :beaten(2_950_000_000)), (2, :beaten(110_000_000))]
  expect leaders(studio.log()) == [0, 1]
}

test "a press just inside the grace costs nothing, and one at its end is early" {
  var studio = studio_with_question()
  studio.press(0, 2 * second)
  studio.press(1, 3 * second - 100)
  studio.press(2, 3 * second)
  display = studio.advance(3100 * millisecond)
  expect display.lamps == [:answering, :dark, :locked_out]
  expect display.cues == [:open, :buzz, :too_early]

  studio.command(:wrong, 3100 * millisecond)
  studio.press(2, 3150 * millisecond)
  studio.press(1, 3200 * millisecond)
  studio.advance(4 * second)
  expect rejections(studio.log())
    == [(1, :beaten(999_999_900)), (2, :early(3_250_000_150)), (2, :locked_out(3_250_000_150))]
  expect leaders(studio.log()) == [0, 1]
}

test "a press is beaten for as long as the grace that's set, and early from then on" {
  grace = each(0, 1000, 1001, second, 3600 * second, 1 << 61)
  lag = each(1000, second, 3600 * second)
  var studio = studio_with_question(settings: Settings { grace })
  studio.press(0, 2 * second)
  studio.press(1, 2 * second + lag)
  studio.advance(3 * second + lag)
  expect rejections(studio.log())
    == [(1, if lag < grace { :beaten(lag) } else { :early(2_250_000_150 + lag) })]
}

test "a second early press during an answer starts the lockout again" {
  var studio = studio_with_question()
  studio.press(0, 2 * second)
  for at_ms in [4800, 4950, 5100, 5210] { studio.press(1, at_ms * millisecond) }
  studio.command(:wrong, 5 * second)
  studio.advance(6 * second)
  expect rejections(studio.log())
    == [(1, :early(5_050_000_150)), (1, :early(5_200_000_150)), (1, :locked_out(5_200_000_150))]
  expect leaders(studio.log()) == [0, 1]
}

test "a tied or wrong podium is never early, and only a tie's last wrong answer sounds open" {
  var studio = studio_with_question()
  for podium in 0..2 { studio.press(podium, 2 * second) }
  for podium in 0..3 { studio.press(podium, 4 * second) }
  studio.command(:choose(0), 5 * second)
  studio.command(:wrong, 6 * second)
  studio.press(0, 6500 * millisecond)
  expect studio.advance(7 * second).cues == [:open, :tie, :too_early, :wrong]

  studio.command(:wrong, 7 * second)
  expect studio.advance(8 * second).cues == [:wrong, :open]
  expect rejections(studio.log()) == [
    (0, :already_buzzed),
    (1, :already_buzzed),
    (2, :early(4_250_000_150)),
    (0, :already_answered),
  ]
}

test "choosing a podium and passing down a tie don't start the grace again" {
  var studio = studio_with_question()
  for podium in 0..2 { studio.press(podium, 2 * second) }
  studio.command(:choose(0), 5 * second)
  studio.command(:wrong, 6 * second)
  for at_ms in [5100, 6100] { studio.press(2, at_ms * millisecond) }
  studio.advance(7 * second)
  expect rejections(studio.log()) == [(2, :early(5_350_000_150)), (2, :early(6_350_000_150))]
}

test "an undo doesn't start the grace again" {
  var studio = studio_with_question()
  studio.press(0, 2 * second)
  studio.command(:correct, 5 * second)
  studio.command(:undo, 6 * second)
  studio.press(1, 6100 * millisecond)
  expect studio.advance(7 * second).cues == [:open, :buzz, :correct, :too_early]
  expect rejections(studio.log()) == [(1, :early(6_350_000_150))]
}

test "the race at a reopening has its own grace" {
  var studio = studio_with_question()
  studio.press(0, 2 * second)
  studio.command(:wrong, 5 * second)
  studio.press(1, 5200 * millisecond)
  for at_ms in [6100, 6200] { studio.press(2, at_ms * millisecond) }
  studio.advance(7 * second)
  expect rejections(studio.log()) == [(2, :beaten(900_000_000)), (2, :early(6_450_000_150))]
}

test "a press between questions brings no lockout, even if an undo then reopens the buzzers" {
  var studio = studio_with_question()
  studio.command(:scrap, 2 * second)
  studio.command(:undo, 3 * second)
  for at_ms in [2900, 3050] { studio.press(1, at_ms * millisecond) }
  expect studio.advance(4 * second).cues == [:open, :open, :buzz]
  expect studio.log()
    .any(entry => "{entry}" == "3.000000000 s  host: undo, with 4.000000000 s left")
  expect rejections(studio.log()) == [(1, :closed)] and leaders(studio.log()) == [1]
}

test "an undo that swaps one running countdown for another sounds open" {
  var studio = studio_with_question()
  for command in [Command.scrap, :ask(question), :open] { studio.command(command, 2 * second) }
  expect studio.advance(3 * second).stage == :open

  studio.command(:undo, 3 * second)
  expect studio.advance(4 * second).cues == [:open]
}

test "nobody can buzz in when a wrong answer leaves no time on the clock" {
  var studio = studio_with_question()
  studio.press(0, 6 * second - 1)
  studio.command(:wrong, 7 * second)
  studio.press(1, 7 * second - 50)
  display = studio.advance(8 * second)
  expect leaders(studio.log()) == [0] and rejections(studio.log()) == [(1, :closed)]
  expect display.stage == :idle and display.cues.last() == :time_up
}

test "a wrong answer doesn't sound open if no time is left" {
  var studio = studio_with_question()
  studio.press(0, 6 * second - 1)
  studio.command(:wrong, 8 * second)
  expect studio.advance(9 * second).cues == [:open, :buzz, :wrong, :time_up]
}

test "an undo sounds open with a nanosecond left, and not with none" {
  left = each(0, 1)
  var studio = studio_with_question()
  studio.command(:scrap, 6 * second - left)
  studio.command(:undo, 8 * second)
  expect studio.advance(9 * second).cues.count(cue => cue is :open) == 1 + left
}

test "a wrong answer doesn't sound open if it ends the question" {
  var studio = studio_with_question([500])
  studio.press(0, 2 * second)
  studio.command(:wrong, 3 * second)
  expect studio.advance(9 * second).cues == [:open, :buzz, :wrong]
}

// This knows no rule about who's early. It only compares the two ways for buzzers to open at 5 s.
test "any run of presses fares the same around a reopening as around a first opening" (
  rests_ms: [u8; 12],
  reaction_ms: u8,
) {
  settings = Settings { lockout: each(0, 250, 500) * millisecond }
  var opening = Studio([500, 4000, 4000], settings)
  opening.command(:ask(question), 0)

  var at = 4200 * millisecond
  for rest_ms in rests_ms {
    at += (60 + Int(rest_ms)) * millisecond
    opening.press(1, at)
  }

  opening.press(2, 5 * second + Int(reaction_ms) * millisecond)

  var reopening = copy opening
  reopening.command(:open, second)
  reopening.press(0, 2 * second)
  reopening.command(:wrong, 5 * second)
  reopening.advance(9 * second)

  opening.command(:open, 5 * second)
  opening.advance(9 * second)
  expect rejections(reopening.log()) == rejections(opening.log())
  expect leaders(reopening.log()) == [0] + leaders(opening.log())
}
