// A plain quiz to compare the studio with. It has no scans, shift registers or debouncers: it knows
// the whole script from the start, and works out each press's time by a formula.
//
// It has to share no logic with the package, or one slip would change both.
import buzzer {
  Command, Cue, Display, Entry, Event, Lamp, Press, Question, Record, Rejection, Stage,
}
import ./script { Show }

pub type QuizStage = idle | reading | open | buzzed

pub data Answer { podium: Int, is_correct: Bool }

// A question that no undo has dropped, and its answers as they now stand.
pub data Round { question: Question, answers: List<Answer> = [], is_struck: Bool = false }

pub data Quiz {
  number: Size = 0,
  rounds: Map<Int, Round> = Map(),
  stage: QuizStage = :idle,
  question: Question = Question { points: 0, time: 0 },
  time_left: Int = 0,
  scores: List<Int>,
  was_wrong: List<Int> = [],
  buzzed: List<Int> = [],
  buzzed_at: Int = 0,
  chosen: Int? = none,
}

pub data TimedCommand { at: Int, command: Command }
pub data Ruling { command: Command, before: Quiz }

// `presses` and `commands` are still to come. `cues` and `refused` are for the next display.
pub data Model {
  lockout: Int,
  grace: Int,
  stop_at_zero: Bool,
  presses: List<Press> = [],
  commands: List<TimedCommand> = [],
  now: Int = 0,
  time_left_at_command: Int = 0,
  asked: Size = 0,
  quiz: Quiz,
  past: List<Ruling> = [],
  last_early: Map<Int, Int> = Map(),
  log: List<Entry> = [],
  cues: List<Cue> = [],
  refused: List<Command> = [],
}

pub fn Model.new(show: Show) -> Model {
  count = show.cables.size
  delays = List.filled_by(count, podium => show.cables[..podium + 1].sum(cable => Int(cable)))
  quiz = Quiz { scores: List.filled(count, 0) }
  var model = Model {
    lockout: show.settings.lockout,
    grace: show.settings.grace,
    stop_at_zero: show.settings.stop_at_zero,
    quiz,
  }

  for podium, delay in delays { model.note(:measured(podium, delay - delay % 50)) }
  for input in show.inputs {
    match input.action {
      :press(podium, _) => model.presses.push(measure(podium, input.at, delays[podium]))
      :command(command) => model.commands.push(TimedCommand { at: input.at, command })
    }
  }

  model.presses.sort_by(press => (press.at, press.podium))
  model
}

// The podium's counter loses part of a tick, and the echo part of half a tick.
fn measure(podium: Size, at: Int, delay: Int) -> Press {
  stamp = u16((at - delay).floor_div(100).floor_mod(32_768))
  Press { podium, at: at + 150 - (at - delay).floor_mod(100) - delay % 50, stamp }
}

fn Model.note(edit self, take event: Event, appealed: Size? = none) {
  @log.push(Entry { at: @now, question: appealed else @quiz.number, event })
}

pub fn Model.play_until(edit self, end: Int) {
  loop {
    press_at = @presses.first()?.at else Int.max_value()
    command_at = @commands.first()?.at else Int.max_value()
    @wait_until(min(end, min(press_at, command_at)))
    if press_at == @now {
      @press(@presses[0])
    } else if command_at == @now {
      @command(@commands.remove(0).command)
    } else {
      return
    }
  }
}

fn Model.wait_until(edit self, time: Int) {
  if @quiz.stage is :open { @quiz.time_left -= time - @now }
  @now = time
  if @quiz.time_left <= -150 {
    @log.push(Entry { at: time + @quiz.time_left + 150, question: @quiz.number, event: :time_up })
    @cues.push(:time_up)
    @quiz.stage = :idle
    @quiz.time_left = 0
  }
}

fn Model.press(edit self, press: Press) {
  rejection = @rejection(press) else return @race()
  @presses.remove(0)
  @note(:rejected(press, rejection))
  if rejection is :early(_) {
    @last_early[press.podium] = @now
    @cues.push(:too_early)
  }
}

fn Model.rejection(self, press: Press) -> Rejection? {
  if @quiz.stage is :idle { return :closed }
  if @quiz.stage is :reading { return :early(press.at + @lockout) }
  if @quiz.was_wrong.has(press.podium) { return :already_answered }
  is_onlooker = @quiz.stage is :buzzed and not @quiz.buzzed.has(press.podium)
  if is_onlooker and press.at >= @quiz.buzzed_at + @grace { return :early(press.at + @lockout) }
  if @lockout_end(press.podium, press.at - 150) is some(end) { return :locked_out(end) }
  if @quiz.buzzed.has(press.podium) { return :already_buzzed }
  if @quiz.stage is :buzzed {
    margin = press.at - @quiz.buzzed_at
    return if margin < 300 { :closed } else { :beaten(margin) }
  }

  if @time_left_at_command == 0 { return :closed }
  if press.at - 150 >= @now + @quiz.time_left { :closed } else { none }
}

fn Model.lockout_end(self, podium: Int, at: Int) -> Int? {
  early = try @last_early.get(podium)
  if at - early < @lockout { early + @lockout } else { none }
}

fn Model.race(edit self) {
  leaders = @presses.filter(press => press.at < @now + 300 and @rejection(press) is none)
  @presses.retain(press => not leaders.has(press))
  @note(if leaders.size == 1 { :won(leaders[0]) } else { :tied(leaders) })
  @cues.push(if leaders.size == 1 { :buzz } else { :tie })
  @quiz.stage = :buzzed
  @quiz.buzzed = leaders.map(press => Int(press.podium))
  @quiz.buzzed_at = @now
  @quiz.time_left = max(@quiz.time_left, 0)
}

pub fn Model.command(edit self, command: Command) {
  scores_before = @quiz.scores
  subject = if command is :undo and @past.last() is some(last) { last.command } else { command }
  is_appeal = appealed_by(command) is not none
  if not @obey(command) {
    is_in_turn = is_appeal and @quiz.stage is :idle
    @note(:refused(command, if is_in_turn { :not_open_to_appeal } else { :out_of_turn }))
    @refused.push(command)
    return
  }

  appealed = appealed_by(subject).map(number => Size(number))
  @time_left_at_command = max(@quiz.time_left, 0)
  @note(:obeyed(command, @time_left_at_command), appealed)
  if is_appeal { @cues.push(:appeal) }
  if command is :open { @cues.push(:open) }
  if command is :correct { @cues.push(:correct) }
  if command is :wrong { @cues.push(:wrong) }
  if command is :wrong | :undo and @quiz.stage is :open and @quiz.time_left > 0 {
    @cues.push(:open)
  }

  for podium, before in scores_before {
    if @quiz.scores[podium] != before { @note(:scored(podium, @quiz.scores[podium]), appealed) }
  }
}

pub fn appealed_by(command: Command) -> Int? {
  if command is :allow(number, _) | :disallow(number, _) | :strike(number) { number } else { none }
}

fn Model.obey(edit self, command: Command) -> Bool {
  before = @quiz
  answering = before.answering()
  match command {
    :ask(question) if before.stage is :idle => {
      @quiz = Quiz { stage: :reading, question, time_left: question.time, scores: before.scores }
      @asked += 1
      @quiz.number = @asked
      @quiz.rounds = before.rounds
      @quiz.rounds[@asked] = Round { question }
    }
    :open if before.stage is :reading => @quiz.stage = :open
    :undo => @quiz = (@past.pop() else return false).before
    :choose(podium) if answering is none and before.buzzed.has(podium) => @quiz.chosen = podium
    :scrap if before.stage is not :idle => @quiz.end()
    :correct if answering is some(podium) => {
      @quiz.add_answer(podium, true)
      @quiz.end()
    }
    :wrong if answering is some(podium) => {
      @quiz.add_answer(podium, false)
      @quiz.was_wrong.push(podium)
      @quiz.buzzed.retain(other => other != podium)
      @quiz.chosen = none
      if @quiz.buzzed.is_empty() { @quiz.stage = :open }
      if @quiz.was_wrong.size == @quiz.scores.size { @quiz.end() }
    }
    _ if appealed_by(command) is some(number) and before.stage is :idle => {
      if not @quiz.appeal(command, number) { return false }
    }
    else => return false
  }

  @quiz.scores = @scores_after(@asked)
  if command is not :ask(_) | :open | :undo {
    @past.push(Ruling { command, before: Quiz { ..before, time_left: max(before.time_left, 0) } })
  }

  true
}

// Scores the show from its start to the end of this question, by the answers that now count.
fn Model.scores_after(self, last_number: Int) -> List<Int> {
  var scores = List.filled(@quiz.scores.size, 0)
  for number in 1..=last_number {
    round = @quiz.rounds.get(number) else continue
    for podium in round.podiums() {
      is_correct = round.verdict(podium) else continue
      penalty = Int(round.question.penalty)
      cost = if @stop_at_zero { min(penalty, scores[podium]) } else { penalty }
      scores[podium] += if is_correct { Int(round.question.points) } else { -cost }
    }
  }

  scores
}

// What all the podiums have gained on the questions after this one.
pub fn Model.gained_after(self, number: Int) -> Int {
  @scores_after(@asked).sum() - @scores_after(number).sum()
}

pub fn Model.record(self, number: Int) -> Record? {
  if number < 1 or number > @asked { return none }
  entries = @log.filter(entry => entry.question == number)
  round = @quiz.rounds.get(number)
    else return Record { status: :dropped, gains: @quiz.scores.map(_ => 0), entries }

  before = @scores_after(number - 1)
  after = @scores_after(number)
  gains = List.filled_by(after.size, podium => after[podium] - before[podium])
  Record { status: if round.is_struck { :struck } else { :standing }, gains, entries }
}

pub fn Model.display(edit self) -> Display {
  Display {
    question: @quiz.number,
    stage: @quiz.shown_stage(),
    time_left: max(@quiz.time_left, 0),
    lamps: List.filled_by(@quiz.scores.size, podium => @lamp(podium)),
    scores: @quiz.scores,
    cues: replace(edit @cues, []),
    refused: replace(edit @refused, []),
  }
}

fn Model.lamp(self, podium: Int) -> Lamp {
  if @quiz.was_wrong.has(podium) { return :wrong }
  if @quiz.buzzed.has(podium) {
    return if @quiz.answering() == podium { :answering } else { :tied }
  }

  if @lockout_end(podium, @now) is not none { return :locked_out }
  if @quiz.stage is :open { :ready } else { :dark }
}

fn Quiz.answering(self) -> Int? {
  if @buzzed.size == 1 { some(@buzzed[0]) } else { @chosen }
}

fn Quiz.shown_stage(self) -> Stage {
  match @stage {
    :idle => :idle
    :reading => :reading
    :open => :open
    :buzzed => if @answering() is none { :tied } else { :answering }
  }
}

fn Quiz.add_answer(edit self, podium: Int, is_correct: Bool) {
  edit round = @rounds.get(@number) else panic("an answer has a question")
  round.answers.push(Answer { podium, is_correct })
}

fn Quiz.appeal(edit self, command: Command, number: Int) -> Bool {
  var round = @rounds.get(number) else return false
  if round.is_struck { return false }
  if command is :allow(_, podium) | :disallow(_, podium) {
    was_correct = command is :disallow(_, _)
    if not round.answers.has(Answer { podium, is_correct: was_correct }) { return false }
    for edit answer in round.answers {
      if answer.podium == podium { answer.is_correct = not was_correct }
    }
  } else {
    round.is_struck = true
  }

  @rounds[number] = round
  podiums = List.filled_by(@scores.size, podium => Int(podium))
  if number == @number {
    @was_wrong = podiums.filter(podium => round.verdict(podium) == false)
  }

  true
}

// A wrong answer's lamp stays lit until the next question.
fn Quiz.end(edit self) {
  self = Quiz {
    number: @number,
    rounds: @rounds,
    scores: @scores,
    was_wrong: @was_wrong,
    time_left: max(@time_left, 0),
  }
}

pub fn Round.podiums(self) -> List<Int> { @answers.map(answer => answer.podium) }

// Whether the podium's answer is correct, if it has one that counts.
pub fn Round.verdict(self, podium: Int) -> Bool? {
  if @is_struck { return none }
  for answer in @answers {
    if answer.podium == podium { return answer.is_correct }
    if answer.is_correct { break }
  }

  none
}
