// A reopening has to be as fair as the first opening.
import buzzer { Studio, millisecond, second }
import ./helpers { leaders, rejections, studio_with_question }

// Podium 1 presses on both sides of podium 0's wrong answer, and podium 2 reacts to it in 200 ms.
fn hammer_through_an_answer(edit studio: Studio) {
  studio.press(0, 2 * second)
  studio.press(1, 4950 * millisecond)
  studio.command(:wrong, 5 * second)
  studio.press(1, 5090 * millisecond)
  studio.press(2, 5200 * millisecond)
}

test "hammering through an answer brings a lockout, and an honest reaction wins the reopening" {
  var studio = studio_with_question()
  hammer_through_an_answer(edit studio)
  studio.advance(6 * second)
  expect rejections(studio.log()) == [(1, :early(5_200_000_150)), (1, :locked_out(5_200_000_150))]
  expect leaders(studio.log()) == [0, 2]
}
