// Plays two questions and an appeal on three podiums. It prints the display as it changes, and then
// the evidence and each question's gains.
import buzzer { Bounce, Question, Studio, microsecond, millisecond, second }

const frames_per_second = 60
const question = Question { points: 10, penalty: 5, time: 5 * second }
const worn_button = [Bounce { closed: 300 * microsecond, open: 2 * millisecond }; 3]

// Podium 1 jumps the gun. Podium 2 leads podium 0 by 2 microseconds, though it's 8 further away.
// The host rules it wrong, and then thinks again.
fn script_photo_finish(edit studio: Studio) {
  studio.command(:ask(question), 0)
  studio.press(1, 1950 * millisecond)
  studio.command(:open, 2 * second)
  studio.press(1, 2100 * millisecond)
  studio.press(2, 2400 * millisecond, worn_button)
  studio.press(0, 2400 * millisecond + 2 * microsecond)
  studio.command(:wrong, 4 * second)
  studio.command(:undo, 6 * second)
  studio.command(:correct, 7 * second)
}

// Podiums 0 and 1 are 80 nanoseconds apart, which is too close to call.
fn script_dead_heat(edit studio: Studio) {
  studio.command(:ask(question), 8 * second)
  studio.command(:open, 9 * second)
  studio.press(0, 10 * second)
  studio.press(1, 10 * second + 80)
  studio.command(:choose(1), 11 * second)
  studio.command(:correct, 12 * second)
}

// The judges decide that the host was right the first time about the photo finish.
fn script_appeal(edit studio: Studio) { studio.command(:disallow(1, 2), 13 * second) }

fn main() {
  var studio = Studio([500, 4000, 4000])
  script_photo_finish(edit studio)
  script_dead_heat(edit studio)
  script_appeal(edit studio)

  var shown = studio.advance(0)
  for frame in 1..=14 * frames_per_second {
    display = studio.advance(frame * second / frames_per_second)
    if display.lamps != shown.lamps or display.stage != shown.stage or display.cues.size > 0 {
      Console.print("frame {frame.zero_pad(3)}  {display}")
    }

    shown = display
  }

  Console.print("")
  for entry in studio.log() { Console.print("{entry}") }

  Console.print("")
  for number in 1..=shown.question {
    record = studio.record(number) else panic("each question so far has a record")
    Console.print("question {number} is {record.status}, with gains of {record.gains}")
  }
}
