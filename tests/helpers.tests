import buzzer {
  Command, Display, Entry, Event, Podium, Question, Record, Rejection, Settings, Studio, second,
}

pub const question = Question { points: 10, penalty: 5, time: 5 * second }

// The host starts to read at 0, and opens the buzzers at 1 s.
pub fn studio_with_question(
  cables: [u32] = [500, 4000, 4000],
  settings: Settings = Settings {},
) -> Studio {
  var studio = Studio(cables, settings)
  studio.command(:ask(question), 0)
  studio.command(:open, second)
  studio
}

// Podium 0 is wrong on question 1, podium 2 is wrong on question 2, and podium 1 then gets each.
// The studio has advanced to 19 s, and the scores are -5, 30 and -10.
pub fn two_questions(stray_press_at: Int? = none) -> Studio {
  var studio = studio_with_question()
  answer(edit studio, 0, :wrong, 2)
  answer(edit studio, 1, :correct, 4)
  if stray_press_at is some(at) { studio.press(2, at) }

  ask(edit studio, 20, 10, 10)
  answer(edit studio, 2, :wrong, 12)
  answer(edit studio, 1, :correct, 14)
  studio.advance(19 * second)
  studio
}

// Gives a command at a whole second, and returns the display half a second later.
pub fn rule(edit studio: Studio, command: Command, at_second: Int) -> ignorable Display {
  studio.command(command, at_second * second)
  studio.advance(at_second * second + second / 2)
}

// Asks a question, and opens the buzzers a second later.
pub fn ask(edit studio: Studio, points: u32, penalty: u32, at_second: Int) {
  rule(edit studio, :ask(Question { points, penalty, time: 5 * second }), at_second)
  rule(edit studio, :open, at_second + 1)
}

// The podium presses, and the host rules a second later.
pub fn answer(
  edit studio: Studio,
  podium: Podium,
  ruling: Command,
  at_second: Int,
) -> ignorable Display {
  studio.press(podium, at_second * second)
  studio.advance(at_second * second + second / 2)
  rule(edit studio, ruling, at_second + 1)
}

pub fn record(studio: Studio, number: Int) -> Record {
  studio.record(number) else panic("question {number} has no record")
}

// Each question's gains, from the first to the last.
pub fn all_gains(studio: Studio) -> List<List<Int>> {
  var gains = List<List<Int>>()
  while studio.record(gains.size + 1) is some(record) { gains.push(record.gains) }
  gains
}

// What the podium gains on each question.
pub fn gains_of(studio: Studio, podium: Podium) -> List<Int> {
  all_gains(studio).map(gains => gains[podium])
}

// The log's last lines, without their times.
pub fn last_lines(studio: Studio, count: Size = 1) -> List<Text> {
  studio.log().last_items(count).map(entry => {
    line = "{entry}"
    copy (line.cut_text(" s  ").1 else panic("a line begins with its time"))
  })
}

// The podiums that won or tied, in order of position.
pub fn leaders(log: [Entry]) -> List<Podium> {
  var podiums = List<Podium>()
  for entry in log {
    if entry.event is :won(press) { podiums.push(press.podium) }
    if entry.event is :tied(presses) { podiums.append(presses.map(press => press.podium)) }
  }

  podiums.sorted()
}

pub fn rejections(log: [Entry]) -> List<(Podium, Rejection)> {
  log.filter_map(entry => {
    :rejected(press, rejection) = entry.event else return none
    some((press.podium, rejection))
  })
}
