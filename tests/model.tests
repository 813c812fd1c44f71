// Compares whole shows with a plain quiz that has no scans, shift registers or debouncers.
//
// It knows the whole script from the start, and works out each press's time by a formula. The two
// have to agree on every display, every entry of the log and every question's record.
import buzzer {
  Bounce, Command, Cue, Display, Entry, Event, Lamp, Press, Question, Record, Rejection, Settings,
  Stage, Studio, millisecond, second,
}
import random
import ./helpers { all_gains }

type Action = press(Size, List<Bounce>) | command(Command)
data Input { at: Int, action: Action }
data Show { cables: List<u32>, settings: Settings, inputs: List<Input> }

type QuizStage = idle | reading | open | buzzed

data Answer { podium: Int, is_correct: Bool }

// A question that no undo has dropped, and its answers as they now stand.
data Round { question: Question, answers: List<Answer> = [], is_struck: Bool = false }

data Quiz {
  number: Size = 0,
  rounds: Map<Int, Round> = Map(),
  stage: QuizStage = :idle,
  question: Question = Question { points: 0, time: 0 },
  time_left: Int = 0,
  scores: List<Int>,
  was_wrong: List<Int> = [],
  buzzed: List<Int> = [],
  buzzed_at: Int = 0,
  chosen: Int? = none,
}

data TimedCommand { at: Int, command: Command }
data Ruling { command: Command, before: Quiz }

// `presses` and `commands` are still to come. `cues` and `refused` are for the next display.
data Model {
  lockout: Int,
  grace: Int,
  stop_at_zero: Bool,
  presses: List<Press> = [],
  commands: List<TimedCommand> = [],
  now: Int = 0,
  time_left_at_command: Int = 0,
  asked: Size = 0,
  quiz: Quiz,
  past: List<Ruling> = [],
  last_early: Map<Int, Int> = Map(),
  log: List<Entry> = [],
  cues: List<Cue> = [],
  refused: List<Command> = [],
}

fn Model.new(show: Show) -> Model {
  count = show.cables.size
  delays = List.filled_by(count, podium => show.cables[..podium + 1].sum(cable => Int(cable)))
  quiz = Quiz { scores: List.filled(count, 0) }
  var model = Model {
    lockout: show.settings.lockout,
    grace: show.settings.grace,
    stop_at_zero: show.settings.stop_at_zero,
    quiz,
  }

  for podium, delay in delays { model.note(:measured(podium, delay - delay % 50)) }
  for input in show.inputs {
    match input.action {
      :press(podium, _) => model.presses.push(measure(podium, input.at, delays[podium]))
      :command(command) => model.commands.push(TimedCommand { at: input.at, command })
    }
  }

  model.presses.sort_by(press => (press.at, press.podium))
  model
}

// The podium's counter loses part of a tick, and the echo part of half a tick.
fn measure(podium: Size, at: Int, delay: Int) -> Press {
  stamp = u16((at - delay).floor_div(100).floor_mod(32_768))
  Press { podium, at: at + 150 - (at - delay).floor_mod(100) - delay % 50, stamp }
}

fn Model.note(edit self, take event: Event, appealed: Size? = none) {
  @log.push(Entry { at: @now, question: appealed else @quiz.number, event })
}

fn Model.play_until(edit self, end: Int) {
  loop {
    press_at = @presses.first()?.at else Int.max_value()
    command_at = @commands.first()?.at else Int.max_value()
    @wait_until(min(end, min(press_at, command_at)))
    if press_at == @now {
      @press(@presses[0])
    } else if command_at == @now {
      @command(@commands.remove(0).command)
    } else {
      return
    }
  }
}

fn Model.wait_until(edit self, time: Int) {
  if @quiz.stage is :open { @quiz.time_left -= time - @now }
  @now = time
  if @quiz.time_left <= -150 {
    @log.push(Entry { at: time + @quiz.time_left + 150, question: @quiz.number, event: :time_up })
    @cues.push(:time_up)
    @quiz.stage = :idle
    @quiz.time_left = 0
  }
}

fn Model.press(edit self, press: Press) {
  rejection = @rejection(press) else return @race()
  @presses.remove(0)
  @note(:rejected(press, rejection))
  if rejection is :early(_) {
    @last_early[press.podium] = @now
    @cues.push(:too_early)
  }
}

fn Model.rejection(self, press: Press) -> Rejection? {
  if @quiz.stage is :idle { return :closed }
  if @quiz.stage is :reading { return :early(press.at + @lockout) }
  if @quiz.was_wrong.has(press.podium) { return :already_answered }
  is_onlooker = @quiz.stage is :buzzed and not @quiz.buzzed.has(press.podium)
  if is_onlooker and press.at >= @quiz.buzzed_at + @grace { return :early(press.at + @lockout) }
  if @lockout_end(press.podium, press.at - 150) is some(end) { return :locked_out(end) }
  if @quiz.buzzed.has(press.podium) { return :already_buzzed }
  if @quiz.stage is :buzzed {
    margin = press.at - @quiz.buzzed_at
    return if margin < 300 { :closed } else { :beaten(margin) }
  }

  if @time_left_at_command == 0 { return :closed }
  if press.at - 150 >= @now + @quiz.time_left { :closed } else { none }
}

fn Model.lockout_end(self, podium: Int, at: Int) -> Int? {
  early = try @last_early.get(podium)
  if at - early < @lockout { early + @lockout } else { none }
}

fn Model.race(edit self) {
  leaders = @presses.filter(press => press.at < @now + 300 and @rejection(press) is none)
  @presses.retain(press => not leaders.has(press))
  @note(if leaders.size == 1 { :won(leaders[0]) } else { :tied(leaders) })
  @cues.push(if leaders.size == 1 { :buzz } else { :tie })
  @quiz.stage = :buzzed
  @quiz.buzzed = leaders.map(press => Int(press.podium))
  @quiz.buzzed_at = @now
  @quiz.time_left = max(@quiz.time_left, 0)
}

fn Model.command(edit self, command: Command) {
  scores_before = @quiz.scores
  subject = if command is :undo and @past.last() is some(last) { last.command } else { command }
  is_appeal = appealed_by(command) is not none
  if not @obey(command) {
    is_in_turn = is_appeal and @quiz.stage is :idle
    @note(:refused(command, if is_in_turn { :not_open_to_appeal } else { :out_of_turn }))
    @refused.push(command)
    return
  }

  appealed = appealed_by(subject).map(number => Size(number))
  @time_left_at_command = max(@quiz.time_left, 0)
  @note(:obeyed(command, @time_left_at_command), appealed)
  if is_appeal { @cues.push(:appeal) }
  if command is :open { @cues.push(:open) }
  if command is :correct { @cues.push(:correct) }
  if command is :wrong { @cues.push(:wrong) }
  if command is :wrong | :undo and @quiz.stage is :open and @quiz.time_left > 0 {
    @cues.push(:open)
  }

  for podium, before in scores_before {
    if @quiz.scores[podium] != before { @note(:scored(podium, @quiz.scores[podium]), appealed) }
  }
}

fn appealed_by(command: Command) -> Int? {
  if command is :allow(number, _) | :disallow(number, _) | :strike(number) { number } else { none }
}

fn Model.obey(edit self, command: Command) -> Bool {
  before = @quiz
  answering = before.answering()
  match command {
    :ask(question) if before.stage is :idle => {
      @quiz = Quiz { stage: :reading, question, time_left: question.time, scores: before.scores }
      @asked += 1
      @quiz.number = @asked
      @quiz.rounds = before.rounds
      @quiz.rounds[@asked] = Round { question }
    }
    :open if before.stage is :reading => @quiz.stage = :open
    :undo => @quiz = (@past.pop() else return false).before
    :choose(podium) if answering is none and before.buzzed.has(podium) => @quiz.chosen = podium
    :scrap if before.stage is not :idle => @quiz.end()
    :correct if answering is some(podium) => {
      @quiz.add_answer(podium, true)
      @quiz.end()
    }
    :wrong if answering is some(podium) => {
      @quiz.add_answer(podium, false)
      @quiz.was_wrong.push(podium)
      @quiz.buzzed.retain(other => other != podium)
      @quiz.chosen = none
      if @quiz.buzzed.is_empty() { @quiz.stage = :open }
      if @quiz.was_wrong.size == @quiz.scores.size { @quiz.end() }
    }
    _ if appealed_by(command) is some(number) and before.stage is :idle => {
      if not @quiz.appeal(command, number) { return false }
    }
    else => return false
  }

  @quiz.scores = @scores_after(@asked)
  if command is not :ask(_) | :open | :undo {
    @past.push(Ruling { command, before: Quiz { ..before, time_left: max(before.time_left, 0) } })
  }

  true
}

fn Quiz.add_answer(edit self, podium: Int, is_correct: Bool) {
  edit round = @rounds.get(@number) else panic("an answer has a question")
  round.answers.push(Answer { podium, is_correct })
}

fn Quiz.appeal(edit self, command: Command, number: Int) -> Bool {
  var round = @rounds.get(number) else return false
  if round.is_struck { return false }
  if command is :allow(_, podium) | :disallow(_, podium) {
    was_correct = command is :disallow(_, _)
    if not round.answers.has(Answer { podium, is_correct: was_correct }) { return false }
    for edit answer in round.answers {
      if answer.podium == podium { answer.is_correct = not was_correct }
    }
  } else {
    round.is_struck = true
  }

  @rounds[number] = round
  podiums = List.filled_by(@scores.size, podium => Int(podium))
  if number == @number {
    @was_wrong = podiums.filter(podium => round.verdict(podium) == false)
  }

  true
}

// Scores the show from its start to the end of this question, by the answers that now count.
fn Model.scores_after(self, last_number: Int) -> List<Int> {
  var scores = List.filled(@quiz.scores.size, 0)
  for number in 1..=last_number {
    round = @quiz.rounds.get(number) else continue
    for podium in round.podiums() {
      is_correct = round.verdict(podium) else continue
      penalty = Int(round.question.penalty)
      cost = if @stop_at_zero { min(penalty, scores[podium]) } else { penalty }
      scores[podium] += if is_correct { Int(round.question.points) } else { -cost }
    }
  }

  scores
}

fn Round.podiums(self) -> List<Int> { @answers.map(answer => answer.podium) }

// Whether the podium's answer is correct, if it has one that counts.
fn Round.verdict(self, podium: Int) -> Bool? {
  if @is_struck { return none }
  for answer in @answers {
    if answer.podium == podium { return answer.is_correct }
    if answer.is_correct { break }
  }

  none
}

fn Model.record(self, number: Int) -> Record? {
  if number < 1 or number > @asked { return none }
  entries = @log.filter(entry => entry.question == number)
  round = @quiz.rounds.get(number)
    else return Record { status: :dropped, gains: @quiz.scores.map(_ => 0), entries }

  before = @scores_after(number - 1)
  after = @scores_after(number)
  gains = List.filled_by(after.size, podium => after[podium] - before[podium])
  Record { status: if round.is_struck { :struck } else { :standing }, gains, entries }
}

fn Quiz.answering(self) -> Int? {
  if @buzzed.size == 1 { some(@buzzed[0]) } else { @chosen }
}

// A wrong answer's lamp stays lit until the next question.
fn Quiz.end(edit self) {
  self = Quiz {
    number: @number,
    rounds: @rounds,
    scores: @scores,
    was_wrong: @was_wrong,
    time_left: max(@time_left, 0),
  }
}

fn Model.display(edit self) -> Display {
  Display {
    question: @quiz.number,
    stage: @quiz.shown_stage(),
    time_left: max(@quiz.time_left, 0),
    lamps: List.filled_by(@quiz.scores.size, podium => @lamp(podium)),
    scores: @quiz.scores,
    cues: replace(edit @cues, []),
    refused: replace(edit @refused, []),
  }
}

fn Quiz.shown_stage(self) -> Stage {
  match @stage {
    :idle => :idle
    :reading => :reading
    :open => :open
    :buzzed => if @answering() is none { :tied } else { :answering }
  }
}

fn Model.lamp(self, podium: Int) -> Lamp {
  if @quiz.was_wrong.has(podium) { return :wrong }
  if @quiz.buzzed.has(podium) {
    return if @quiz.answering() == podium { :answering } else { :tied }
  }

  if @lockout_end(podium, @now) is not none { return :locked_out }
  if @quiz.stage is :open { :ready } else { :dark }
}

// Inputs come in bursts, at most two ticks apart, and lockouts and countdowns end in later bursts.
fn random_show(edit rng: random.Rng, stop_at_zero: Bool = false) -> Show {
  podium_count = [1, 2, 3, 3, 4, 6, 17][rng.below(7)]
  debounce_ms = [1, 5, 20, 33][rng.below(4)]

  // Times and delays are multiples of this. A coarse one often lands exactly on a boundary.
  grain = [1, 50, 100][rng.below(3)]

  // Every button has come to rest by the next burst.
  burst_period = (3 * debounce_ms + 5) * millisecond

  var inputs = List<Input>()
  for burst in 0..60 {
    var at = burst * burst_period + 999_400 + 100 * rng.below(4)
    var actions = random_commands(edit rng, podium_count, burst_period)
    for podium in 0..podium_count {
      actions.push(:press(podium, random_bounces(edit rng, debounce_ms * millisecond)))
    }

    rng.shuffle(edit actions)
    for action in actions[..rng.below(actions.size)] {
      at += grain * rng.below(200 / grain + 1)
      inputs.push(Input { at, action })
    }
  }

  longest_cable = 6 * millisecond / podium_count
  cables = List.filled_by(podium_count, _ => u32(grain * rng.below(longest_cable / grain)))

  // A grace ends within the race's own burst, or in a later one.
  grace = rng.below(3) * burst_period + 100 * rng.below(5)
  settings = Settings {
    lockout: rng.below(4) * burst_period,
    debounce_ms: u8(debounce_ms),
    grace,
    stop_at_zero,
  }

  var show = Show { cables, settings, inputs }
  if rng.chance(0.7) { add_appeals(edit rng, edit show, burst_period) }
  show
}

fn random_commands(edit rng: random.Rng, podium_count: Int, burst_period: Int) -> List<Action> {
  time = rng.below(4) * burst_period
  question = Question { points: u32(rng.below(30)), penalty: u32(rng.below(10)), time }
  ending = [Command.correct, :scrap, :undo][rng.below(3)]
  commands = [Command.ask(question), :open, :choose(rng.below(podium_count)), :wrong, ending]
  commands.map(command => Action.command(command))
}

// A blind appeal would seldom find an answer, so this plays the show to see what there is to
// appeal.
fn add_appeals(edit rng: random.Rng, edit show: Show, burst_period: Int) {
  var model = Model(show)
  for burst in 1..=60 {
    model.play_until(burst * burst_period)
    while rng.chance(if model.quiz.stage is :idle { 0.8 } else { 0.15 }) {
      command = random_second_thought(edit rng, model)
      model.command(command)
      show.inputs.push(Input { at: model.now, action: :command(command) })
    }
  }

  show.inputs.sort_by(input => input.at)
}

// A scrap ends the question, so that the appeals after it are in turn.
fn random_second_thought(edit rng: random.Rng, model: Model) -> Command {
  any_number = rng.below(model.asked + 2)
  any_podium = rng.below(model.quiz.scores.size + 1)
  if model.quiz.stage is not :idle and rng.chance(0.7) { return :scrap }

  var commands: List<Command> = [:undo, :strike(any_number), :allow(any_number, any_podium)]
  for number, round in model.quiz.rounds {
    for podium in round.podiums() {
      commands.append([:allow(number, podium), :disallow(number, podium)])
    }
  }

  commands[rng.below(commands.size)]
}

// Half of the breaks are the longest that's still a bounce.
fn random_bounces(edit rng: random.Rng, longest_break: Int) -> List<Bounce> {
  count = rng.below(3)
  List.filled_by(count, _ => {
    open = if rng.chance(0.5) { longest_break } else { rng.below(longest_break) }
    Bounce { closed: rng.below(millisecond), open }
  })
}

fn give(edit studio: Studio, input: Input) {
  match input.action {
    :press(podium, bounces) => studio.press(podium, input.at, bounces, hold: millisecond)
    :command(command) => studio.command(command, input.at)
  }
}

fn advance_both(edit studio: Studio, edit model: Model, to: Int) {
  // A display shows the moment 300 ns before the latest scan that's back.
  readout_time = studio.settle_time() - millisecond - 450
  model.play_until((to - readout_time).round_down(millisecond) - 300)
  expect studio.advance(to) == model.display()
  expect studio.log() == model.log
  for number in 0..=model.asked + 1 { expect studio.record(number) == model.record(number) }
}

test "a show goes as the plain quiz says, on any cables, however it's advanced" (seed: u32) {
  var rng = random.new(seed)
  show = random_show(edit rng, stop_at_zero: each(false, true))
  var studio = Studio(show.cables, show.settings), model = Model(show), previous_at = 0
  for input in show.inputs {
    // The first of these stops partway through the burst before.
    stops = [
      previous_at + studio.settle_time() - millisecond / 2,
      input.at - rng.below(input.at - previous_at + 1),
    ]
    for stop in stops {
      if studio.now <= stop <= input.at and rng.chance(0.4) {
        advance_both(edit studio, edit model, stop)
      }
    }

    previous_at = input.at
    give(edit studio, input)
  }

  advance_both(edit studio, edit model, 60 * second)
  expect model.presses.is_empty() and model.commands.is_empty()
  expect studio.log().map(entry => entry.at).is_sorted()
}

test "a show goes the same, however far ahead and in whatever order the host gives it" (seed: u32) {
  var rng = random.new(seed)
  show = random_show(edit rng)

  // Commands for the same time are given together, so they keep their order.
  var notice = Map<Int, Int>()
  for input in show.inputs {
    notice[input.at] = if rng.chance(0.5) { 0 } else { rng.below(input.at) }
  }

  schedule = show.inputs.map(input => {
    (if input.action is :command(_) { input.at - notice[input.at] } else { input.at }, input)
  })

  var studio = Studio(show.cables, show.settings), model = Model(show)
  for (given_at, input) in schedule.sorted_by(step => step.0) {
    if given_at >= studio.settle_time() and rng.chance(0.2) {
      advance_both(edit studio, edit model, given_at)
    }

    expect give(edit studio, input) succeeds
  }

  advance_both(edit studio, edit model, 60 * second)
}

// This reads only the log, as the crew would, so it shares no rule with the model.
test "every press that wins or ties may really have come while the clock was running" (seed: u32) {
  var rng = random.new(seed)
  show = random_show(edit rng)
  var studio = Studio(show.cables, show.settings)
  for input in show.inputs { give(edit studio, input) }
  studio.advance(60 * second)

  var started_at = 0, deadline = 0
  for entry in studio.log() {
    if entry.event is :obeyed(_, time_left) {
      started_at = entry.at
      deadline = entry.at + time_left
    }

    leaders: List<Press> = match entry.event {
      :won(press) => [press]
      :tied(presses) => presses
      else => []
    }

    for press in leaders {
      expect max(press.at - 150, started_at) < min(press.at, deadline)
    }
  }
}

// This too shares no rule with the model.
test "scores add up, and an appeal touches only its question and later costs until it's undone" (
  seed: u32,
) {
  var rng = random.new(seed)
  show = random_show(edit rng, stop_at_zero: each(false, true))
  var studio = Studio(show.cables, show.settings)
  for input in show.inputs { give(edit studio, input) }
  studio.command(:scrap, 10 * second)
  studio.advance(11 * second)

  for number in 1..=all_gains(studio).size {
    var appeals = List<Command>()
    for podium in 0..show.cables.size {
      appeals.append([:disallow(number, podium), :allow(number, podium)])
    }

    for appeal in appeals + [Command.strike(number)] {
      before = studio.advance(studio.now)
      gains_before = all_gains(studio)
      after = settle(edit studio, appeal)
      gains = all_gains(studio)
      expect after.stage == :idle and after.time_left == before.time_left
      expect gains[..number - 1] == gains_before[..number - 1]
      for later in number..gains.size {
        for podium, gain in gains[later] {
          gain_before = gains_before[later][podium]
          is_capped_cost = show.settings.stop_at_zero and gain <= 0 and gain_before <= 0
          expect gain == gain_before or is_capped_cost
        }
      }

      for podium, score in after.scores { expect score == gains.sum(row => row[podium]) }
      if show.settings.stop_at_zero { expect after.scores.all(score => score >= 0) }

      if after.refused.is_empty() and rng.chance(0.5) {
        expect settle(edit studio, :undo) == before
        expect all_gains(studio) == gains_before
      }
    }
  }
}

fn settle(edit studio: Studio, command: Command) -> Display {
  studio.command(command, studio.now)
  studio.advance(studio.now + studio.settle_time())
}

test "the random shows reach every kind of verdict and ruling" {
  var rng = random.new(0), lines = ""
  for _ in 0..20 {
    var model = Model(random_show(edit rng))
    model.play_until(60 * second)
    for entry in model.log { lines.add("{entry}\n") }
  }

  verdicts = [
    "first:", "tie,", "beaten by", "closed:", "early,", "still locked", "already answered",
    "already buzzed",
  ]
  rulings = ["podium 3, with", "correct, with", "wrong, with", "scrap, with", "undo, with"]
  appeals = [
    " allow podium 0 on question 2, with",
    "disallow podium 0 on question 2, with",
    "strike question 2, with",
    "not open to appeal",
  ]
  for words in verdicts[..] + rulings + appeals + ["time is up"] { expect lines.contains(words) }
}

// The shows above seldom appeal points that have since been lost. In this one, two or three podiums
// answer every question at high penalties, and the host keeps changing the rulings.
fn hard_up_show(edit rng: random.Rng) -> Show {
  podium_count = 2 + rng.below(2)
  var actions = List<Action>()
  for asked in 1..=8 {
    question = Question { points: u32(rng.below(12)), penalty: u32(rng.below(20)), time: second }
    actions.append([:command(:ask(question)), :command(:open)])

    var podiums = List.filled_by(podium_count, podium => podium)
    rng.shuffle(edit podiums)
    for podium in podiums {
      actions.append([
        :press(podium, []),
        :command(if rng.chance(0.4) { :correct } else { :wrong }),
      ])
    }

    for _ in 0..8 {
      number = 1 + rng.below(asked)
      podium = rng.below(podium_count)
      actions.push(
        :command(if rng.chance(0.5) { :allow(number, podium) } else { :disallow(number, podium) })
      )
      if rng.chance(0.05) { actions.push(:command(:strike(number))) }
      if rng.chance(0.05) { actions.append([:command(:undo), :command(:scrap)]) }
    }
  }

  Show {
    cables: List.filled(podium_count, u32(500)),
    settings: Settings { stop_at_zero: true },
    inputs: List.filled_by(actions.size, index => Input {
      at: (index + 1) * 5 * millisecond,
      action: actions[index],
    }),
  }
}

test "a show whose scores keep stopping at zero goes as the plain quiz says" (seed: u32) {
  var rng = random.new(seed)
  show = hard_up_show(edit rng)
  var studio = Studio(show.cables, show.settings), model = Model(show)
  for input in show.inputs {
    give(edit studio, input)
    advance_both(edit studio, edit model, input.at + studio.settle_time())
  }

  expect not studio.log().any(entry => entry.event is :scored(_, score) and score < 0)
}

// A new studio, in which just the answers that now count are given, and none is ever appealed.
fn retake(show: Show, model: Model) -> Studio {
  var studio = Studio(show.cables, show.settings)
  for number in 1..=model.asked {
    round = model.quiz.rounds.get(number)
      else Round { question: Question { points: 0, time: second } }
    for command in [Command.ask(round.question), :open] { studio.command(command, studio.now) }
    for podium in round.podiums() {
      is_correct = round.verdict(podium) else continue
      studio.press(podium, studio.now + millisecond)
      studio.advance(studio.now + 100 * millisecond)
      studio.command(if is_correct { :correct } else { :wrong }, studio.now)
    }

    _ = settle(edit studio, :scrap)
  }

  studio
}

// The model only says which answers count here, so this doesn't rely on how it scores them.
test "a show with appeals ends as one that was ruled that way from the start" (seed: u32) {
  var rng = random.new(seed)
  var show = hard_up_show(edit rng)
  show.settings.stop_at_zero = each(false, true)
  var studio = Studio(show.cables, show.settings), model = Model(show)
  for input in show.inputs { give(edit studio, input) }
  model.play_until(60 * second)

  var unappealed = retake(show, model)
  expect studio.advance(60 * second).scores == unappealed.advance(60 * second).scores
  expect all_gains(studio) == all_gains(unappealed)
}

test "the hard-up shows have appeals that raise, and that lower, what later wrong answers cost" {
  var rng = random.new(0), raising = List<Command>(), lowering = List<Command>()
  for _ in 0..100 {
    show = hard_up_show(edit rng)
    var model = Model(show)
    for input in show.inputs {
      before = model
      model.play_until(input.at)
      :command(command) = input.action else continue
      number = appealed_by(command) else continue
      if model.gained_after(number) < before.gained_after(number) { raising.push(command) }
      if model.gained_after(number) > before.gained_after(number) { lowering.push(command) }
    }
  }

  expect raising.any(appeal => appeal is :allow(_, _))
    and raising.any(appeal => appeal is :strike(_))
  expect lowering.any(appeal => appeal is :disallow(_, _))
    and lowering.any(appeal => appeal is :strike(_))
}

// What all the podiums have gained on the questions after this one.
fn Model.gained_after(self, number: Int) -> Int {
  @scores_after(@asked).sum() - @scores_after(number).sum()
}
