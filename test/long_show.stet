// After 10,000 questions, a ruling, an appeal, an undo or a record has to take well under a frame.
import buzzer { Command, Display, Question, Settings, Studio, millisecond, second }

const question_count = 10_000
const frame = second / 60

// Gives a command, and returns the display a frame later.
fn play(edit studio: Studio, command: Command) -> ignorable Display {
  studio.command(command, studio.now)
  display = studio.advance(studio.now + frame)
  if not display.refused.is_empty() { panic("{command} was refused") }
  display
}

fn ask_and_buzz(edit studio: Studio, podium: Size, points: u32 = 10) {
  studio.command(:ask(Question { points, penalty: 5, time: second }), studio.now)
  studio.command(:open, studio.now)
  studio.press(podium, studio.now + millisecond, hold: millisecond)
  studio.advance(studio.now + frame)
}

// This goes by the median, since a busy machine can hold up any one frame.
fn check_times(label: Str, times: [Duration]) {
  sorted = times.sorted()
  median = sorted[sorted.size / 2]
  Console.print("  {label}: {median}, and at worst {sorted[sorted.size - 1]}")
  if median > 2ms { panic("{label} is too slow") }
}

fn time_with_undo(edit studio: Studio, ruling: Command) {
  var ruling_times = List<Duration>(), undo_times = List<Duration>()
  for _ in 0..100 {
    start = Clock.monotonic()
    play(edit studio, ruling)
    ruled = Clock.monotonic()
    play(edit studio, :undo)
    undo_times.push(Clock.monotonic() - ruled)
    ruling_times.push(ruled - start)
  }

  check_times("{ruling}", ruling_times)
  check_times("undoing {ruling}", undo_times)
}

// Every podium is wrong at the highest penalty, so a show that stops at zero forgives them all.
// This starts and ends during an answer.
fn time_wipeout(edit studio: Studio, podium_count: Size) {
  play(edit studio, :scrap)
  play(edit studio, :ask(Question { points: 10, penalty: u32.max_value(), time: 60 * second }))
  number = play(edit studio, :open).question
  for podium in 0..podium_count {
    studio.press(podium, studio.now)
    studio.advance(studio.now + frame)
    if podium == podium_count - 1 { time_with_undo(edit studio, :wrong) }
    play(edit studio, :wrong)
  }

  for appeal in [Command.allow(number, 0), :strike(2)] { time_with_undo(edit studio, appeal) }

  for _ in 0..=podium_count { play(edit studio, :undo) }
}

fn time_show(podium_count: Size, stop_at_zero: Bool) {
  Console.print("{podium_count} podiums, stop_at_zero: {stop_at_zero}")
  var studio = Studio(List.filled(podium_count, u32(333)), Settings { stop_at_zero })
  for index in 0..question_count {
    ask_and_buzz(edit studio, index % podium_count)
    play(edit studio, :correct)
  }

  play(edit studio, :disallow(1, 0))
  for appeal in [Command.allow(1, 0), :disallow(2, 1), :strike(question_count)] {
    time_with_undo(edit studio, appeal)
  }

  time_record(studio, question_count)

  ask_and_buzz(edit studio, 0)
  for ruling in [Command.correct, :wrong, :scrap] { time_with_undo(edit studio, ruling) }
  time_wipeout(edit studio, podium_count)

  for _ in 0..question_count { play(edit studio, :undo) }
  first = play(edit studio, :undo)
  if first.question != 1 or first.scores.any(score => score != 0) {
    panic("undoing every ruling didn't lead back to the first answer")
  }
}

fn time_record(studio: Studio, number: Int) {
  var times = List<Duration>()
  for _ in 0..100 {
    start = Clock.monotonic()
    if studio.record(number) is none { panic("question {number} has no record") }
    times.push(Clock.monotonic() - start)
  }

  check_times("record({number})", times)
}

// Podium 0 wins enough on question 1 to pay for its wrong answer on every other, so if scores stop
// at zero, an appeal on the first changes the gains of them all. Seven more podiums are wrong too.
fn time_far_reaching_appeal(stop_at_zero: Bool) {
  Console.print("8 answers a question, stop_at_zero: {stop_at_zero}")
  var studio = Studio(List.filled(8, u32(333)), Settings { stop_at_zero })
  ask_and_buzz(edit studio, 0, points: 5 * question_count)
  play(edit studio, :correct)
  for _ in 1..question_count {
    ask_and_buzz(edit studio, 0)
    play(edit studio, :wrong)
    for podium in 1..8 {
      studio.press(podium, studio.now)
      studio.advance(studio.now + frame)
      play(edit studio, :wrong)
    }
  }

  for appeal in [Command.disallow(1, 0), :strike(1)] { time_with_undo(edit studio, appeal) }
  for number in [1, question_count] { time_record(studio, number) }

  play(edit studio, :strike(1))
  last = studio.record(question_count) else panic("the last question has no record")
  if last.gains[0] != if stop_at_zero { 0 } else { -5 } {
    panic("the last answer has the wrong cost")
  }
}

fn main() {
  for stop_at_zero in [false, true] {
    for podium_count in [3, 625] { time_show(podium_count, stop_at_zero) }
    time_far_reaching_appeal(stop_at_zero)
  }
}
