// Which input a studio accepts, and the order in which it judges the host's commands.
import buzzer { Command, Studio, millisecond, second }
import ./helpers { answer, ask, last_lines, question, record, studio_with_question }

test "bad input is refused, and leaves no trace" {
  var studio = studio_with_question()
  studio.press(0, 3 * second)
  studio.advance(100)
  expect studio.press(3, second) fails :no_such_podium
  expect studio.contact(1, 99, true) fails :in_the_past
  expect studio.press(0, 2 * second) fails :out_of_order
  expect studio.press(1, 2 * second, hold: 1 << 61) fails :too_far_ahead
  expect studio.command(:open, 99) fails :in_the_past
  expect studio.advance(99) fails :in_the_past

  var untouched = studio_with_question()
  untouched.press(0, 3 * second)
  untouched.advance(4 * second)
  studio.advance(4 * second)
  expect studio.log() == untouched.log()
}

test "a command with a mistyped time shuts out no other, and is judged when its time comes" {
  var studio = Studio([500, 4000, 4000])
  studio.command(:ask(question), 0)
  studio.command(:open, 1000 * second)
  expect studio.command(:open, second) succeeds
  studio.press(0, 2 * second)
  expect studio.command(:correct, 3 * second) succeeds
  expect studio.advance(4 * second).scores == [10, 0, 0]
  expect studio.command(:undo, 3500 * millisecond) fails :in_the_past

  studio.advance(1001 * second)
  expect last_lines(studio) == ["host: open, refused as out of turn"]
  expect studio.log().last()?.at == 1000 * second
}

test "commands are judged by time and then as given, but a button's inputs have to be in order" {
  var studio = Studio([500, 4000, 4000])
  studio.command(:scrap, 5 * second)
  for command in [Command.ask(question), :open] { expect studio.command(command, second) succeeds }
  expect studio.advance(6 * second).refused.is_empty()
  expect last_lines(studio, 3) == [
    "host: ask question 1 for +10/-5, with 5.000000000 s left",
    "host: open, with 5.000000000 s left",
    "host: scrap, with 1.000000000 s left",
  ]

  studio.press(0, 8 * second)
  expect studio.press(0, 7 * second) fails :out_of_order
}

test "a stray undo is obeyed when its time comes" {
  var studio = Studio([500, 4000, 4000])
  studio.command(:undo, 1000 * second)
  ask(edit studio, 10, 5, 0)
  answer(edit studio, 0, :correct, 2)
  expect studio.advance(4 * second).scores == [10, 0, 0]

  display = studio.advance(1001 * second)
  expect display.scores == [0, 0, 0] and display.lamps == [:answering, :dark, :dark]
  expect display.cues.is_empty()
  expect last_lines(studio, 2) == ["host: undo, with 3.999999850 s left", "podium 0 now has 0"]
  expect studio.log().last_items(2).all(entry => entry.at == 1000 * second)
}

test "commands for one time aren't rearranged to make sense" {
  var studio = Studio([500, 4000, 4000])
  for command in [Command.open, :ask(question)] { studio.command(command, second) }
  display = studio.advance(2 * second)
  expect display.stage == :reading and display.question == 1
  expect display.refused == [:open] and display.cues.is_empty()
  expect record(studio, 1).entries.map(entry => entry.event)
    == [:obeyed(:ask(question), 5 * second)]
}
