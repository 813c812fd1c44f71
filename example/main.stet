import buzzer { Question, Studio, microsecond, second }

fn main() {
  // There are three podiums. Each cable's delay is from the podium before it, or from the desk.
  var studio = Studio([500, 4000, 4000])
  studio.command(:ask(Question { points: 10, penalty: 5, time: 5 * second }), 0)
  studio.command(:open, second)

  // Podium 2 presses first, though podium 0 is 8 microseconds nearer the desk.
  studio.press(2, 2 * second)
  studio.press(0, 2 * second + microsecond)
  buzzed = studio.advance(2 * second + second / 60)
  Console.print("lamps: {buzzed.lamps}")

  // The host accepts its answer.
  studio.command(:correct, 3 * second)
  ruled = studio.advance(3 * second + second / 60)
  Console.print("scores: {ruled.scores}")

  for entry in studio.log() { Console.print("{entry}") }
}
