// Races through the whole package, judged by when the buttons were really pressed.
import buzzer { Bounce, Command, Question, Settings, Studio, microsecond, millisecond, second }
import ./helpers { leaders, question, rejections, studio_with_question }

const frame = second / 60

type Cable = u32 where it <= 1_300_000
type Lag = Int where 0 <= it <= 700
type Bounces = List<(u16, u16)> where it.size <= 8
data Racer { cable: Cable, lag: Lag, bounces: Bounces }
type Racers = List<Racer> where 1 <= it.size <= 6

test "on any chain the earliest press leads and close ones tie, within a frame" (
  racers: Racers,
  scan: u8,
) {
  var studio = studio_with_question(racers.map(racer => u32(racer.cable)))

  // The race straddles a load pulse or a counter's wrap, at the desk or at the first podium.
  boundary = each((1001 + Int(scan)) * millisecond, (306 + Int(scan)) * 3_276_800)
  start = boundary + each(0, Int(racers[0].cable)) - 350
  for podium, racer in racers {
    bounces = racer.bounces.map(((closed, open)) => Bounce { closed, open: Int(open) * 300 })
    studio.press(podium, start + racer.lag, bounces)
  }

  best = racers.map(racer => racer.lag).min() else panic("a race has racers")
  expect studio.settle_time() <= frame
  studio.advance(start + best + studio.settle_time())
  verdict = leaders(studio.log())
  for podium, racer in racers {
    if racer.lag <= best + 150 { expect verdict.has(podium) }
    if racer.lag >= best + 450 { expect not verdict.has(podium) }
  }

  studio.advance(2 * second)
  expect leaders(studio.log()) == verdict
  losers = rejections(studio.log()).map(rejection => rejection.0)
  expect (verdict + losers).sorted() == List.filled_by(racers.size, podium => podium)
}

test "a lead of a microsecond wins from any seat, though the cable takes far longer" {
  winner = each(0..3)
  var studio = studio_with_question([100, 2_000_000, 3_000_000])
  for podium in 0..3 {
    studio.press(podium, if podium == winner { 2 * second } else { 2 * second + microsecond })
  }

  studio.advance(2 * second + frame)
  expect leaders(studio.log()) == [winner]
}

test "a press that's still in the cable when the clock runs out wins" {
  var studio = studio_with_question([100, 5_000_000])
  studio.press(1, 6 * second - 1)
  studio.press(0, 6 * second + 150)
  for step in 0..20 { studio.advance(6 * second + step * millisecond) }
  expect leaders(studio.log()) == [1]
  expect not studio.log().any(entry => entry.event is :time_up)
}

test "a press in the studio's first nanosecond counts" {
  var studio = Studio([5_000_000])
  studio.command(:ask(question), 0)
  studio.command(:open, 0)
  studio.press(0, 0)
  studio.advance(frame)
  expect leaders(studio.log()) == [0]
}

test "a race is judged as finely after 70 years, with a button stuck down all that time" {
  start = 70 * 365 * 86_400 * second
  var studio = Studio([500, 4000, 4000])
  studio.contact(1, 0, true)
  studio.command(:ask(question), start)
  studio.command(:open, start)
  studio.press(0, start + 450)
  studio.press(2, start)
  studio.advance(1 << 61)
  expect leaders(studio.log()) == [2]
}

test "the longest chain settles a tie of all its podiums within a frame" {
  var studio = studio_with_question([11_000; 625])
  for podium in 0..625 { studio.press(podium, 2 * second + podium % 151) }
  expect studio.advance(2 * second + frame).lamps.all(lamp => lamp == :tied)
}

test "a margin is from the first press of a tie, even after that podium has answered wrong" {
  var studio = studio_with_question(settings: Settings { grace: 3 * second })
  studio.press(0, 2 * second)
  studio.press(1, 2 * second + 100)
  for command in [Command.choose(0), :wrong] { studio.command(command, 3 * second) }
  studio.press(2, 4 * second)
  studio.advance(5 * second)
  expect rejections(studio.log()) == [(2, :beaten(2 * second))]
}

test "a podium that has won or tied isn't logged as beaten when it presses again" {
  var studio = studio_with_question()
  studio.press(2, 2 * second)
  if each(false, true) { studio.press(1, 2 * second) }
  studio.press(2, 2120 * millisecond)
  studio.advance(3 * second)
  expect leaders(studio.log()).has(2)
  expect rejections(studio.log()) == [(2, :already_buzzed)]
}

test "nobody wins a question with no time" {
  var studio = Studio([500, 4000, 4000])
  studio.command(:ask(Question { ..question, time: 0 }), 0)
  studio.command(:open, second)
  studio.press(0, second)
  display = studio.advance(2 * second)
  expect display.stage == :idle and display.cues == [:open, :time_up]

  ending = studio.log().last_items(2)
  expect ending[0].event == :time_up
  expect ending[1].event is :rejected(press, :closed) and press.podium == 0
  expect ending.all(entry => entry.at == 1_000_000_150)
}

test "the seat can decide whether a press 90 ns before the opening wins or is early" {
  (podium, verdict) = each(
    (0, "1.000000050 s  first: podium 0"),
    (1, "1.000000000 s  early, so locked out until 1.250000000 s: podium 1"),
  )
  var studio = studio_with_question([500, 4050])
  studio.press(podium, second - 90)
  studio.advance(2 * second)
  expect studio.log().any(entry => "{entry}".starts_with(verdict))
}
