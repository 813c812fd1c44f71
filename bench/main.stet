// Times an hour's show in which every podium presses for every question, with 10 bounces each.
import buzzer { Bounce, Question, Studio, microsecond, second }

const frames_per_second = 60
const seconds_per_question = 10
const question_count = 360
const bounces = [Bounce { closed: 50 * microsecond, open: 400 * microsecond }; 10]

// The winner leads by a microsecond, and everyone else presses at once.
fn script_question(edit studio: Studio, podium_count: Size, winner: Size) {
  start = studio.now
  studio.command(:ask(Question { points: 1, time: 5 * second }), start)
  studio.command(:open, start + 3 * second)
  for podium in 0..podium_count {
    lag = if podium == winner { 0 } else { microsecond }
    studio.press(podium, start + 4 * second + lag, bounces)
  }

  studio.command(:correct, start + 8 * second)
}

fn time_show(podium_count: Size) {
  var studio = Studio(List.filled(podium_count, u32(333))), slowest_frame = 0s
  var scores = List.filled(podium_count, 0)
  show_start = Clock.monotonic()
  for question in 0..question_count {
    winner = question * 7 % podium_count
    script_question(edit studio, podium_count, winner)
    scores[winner] += 1

    start = studio.now
    for frame in 1..=seconds_per_question * frames_per_second {
      frame_start = Clock.monotonic()
      studio.advance(start + frame * second / frames_per_second)
      slowest_frame = max(slowest_frame, Clock.monotonic() - frame_start)
    }
  }

  total = Clock.monotonic() - show_start
  if studio.advance(studio.now).scores != scores { panic("the wrong podium won") }
  Console.print("{podium_count} podiums: the hour took {total}, its slowest frame {slowest_frame}")
}

fn main() {
  for podium_count in [8, 625] { time_show(podium_count) }
}
