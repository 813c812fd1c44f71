import buzzer { Entry, Event, Podium, Question, Rejection, Settings, Studio, second }

pub const question = Question { points: 10, penalty: 5, time: 5 * second }

// The host starts to read at 0, and opens the buzzers at 1 s.
pub fn studio_with_question(
  cables: [u32] = [500, 4000, 4000],
  settings: Settings = Settings {},
) -> Studio {
  var studio = Studio(cables, settings)
  studio.command(:ask(question), 0)
  studio.command(:open, second)
  studio
}

// The podiums that won or tied, in order of position.
pub fn leaders(log: [Entry]) -> List<Podium> {
  var podiums = List<Podium>()
  for entry in log {
    if entry.event is :won(press) { podiums.push(press.podium) }
    if entry.event is :tied(presses) { podiums.append(presses.map(press => press.podium)) }
  }

  podiums.sorted()
}

pub fn rejections(log: [Entry]) -> List<(Podium, Rejection)> {
  log.filter_map(entry => {
    :rejected(press, rejection) = entry.event else return none
    some((press.podium, rejection))
  })
}
