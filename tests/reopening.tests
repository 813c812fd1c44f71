// A reopening has to be as fair as the first opening.
import buzzer { Settings, Studio, millisecond, second }
import ./helpers { leaders, question, rejections, studio_with_question }

// Podium 1 presses on both sides of podium 0's wrong answer, and podium 2 reacts to it in 200 ms.
fn hammer_through_an_answer(edit studio: Studio) {
  studio.press(0, 2 * second)
  studio.press(1, 4950 * millisecond)
  studio.command(:wrong, 5 * second)
  studio.press(1, 5090 * millisecond)
  studio.press(2, 5200 * millisecond)
}

test "hammering through an answer brings a lockout, and an honest reaction wins the reopening" {
  var studio = studio_with_question()
  hammer_through_an_answer(edit studio)
  studio.advance(6 * second)
  expect rejections(studio.log()) == [(1, :early(5_200_000_150)), (1, :locked_out(5_200_000_150))]
  expect leaders(studio.log()) == [0, 2]
}

// This knows no rule about who's early. It only compares the two ways for buzzers to open at 5 s.
test "any run of presses fares the same around a reopening as around a first opening" (
  rests_ms: [u8; 12],
  reaction_ms: u8,
) {
  settings = Settings { lockout: each(0, 250, 500) * millisecond }
  var opening = Studio([500, 4000, 4000], settings)
  opening.command(:ask(question), 0)

  var at = 4200 * millisecond
  for rest_ms in rests_ms {
    at += (60 + Int(rest_ms)) * millisecond
    opening.press(1, at)
  }

  opening.press(2, 5 * second + Int(reaction_ms) * millisecond)

  var reopening = copy opening
  reopening.command(:open, second)
  reopening.press(0, 2 * second)
  reopening.command(:wrong, 5 * second)
  reopening.advance(9 * second)

  opening.command(:open, 5 * second)
  opening.advance(9 * second)
  expect rejections(reopening.log()) == rejections(opening.log())
  expect leaders(reopening.log()) == [0] + leaders(opening.log())
}
