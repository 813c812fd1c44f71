// What the studio sees and hears: lamps, the countdown, scores and sound cues.
import ../wire/podium { Podium }
import ../wire/timing { second }
import ./board { Phase }
import ./evidence { Event }
import ./host { Command }
import ./referee { Referee }

pub type Stage = idle | reading | open | tied | answering

pub type Lamp =
  | dark
  | ready  // A press now would be eligible.
  | locked_out
  | answering
  | tied  // The podium is in a tie, and hasn't had its turn.
  | wrong

pub type Cue = open | buzz | tie | too_early | correct | wrong | time_up | appeal

// `lamps` and `scores` have an item for each podium. `cues` and `refused` have only what's new
// since the display before.
pub data Display {
  question: Size,  // This is the current question's number, or 0 before the first.
  stage: Stage,
  time_left: Int,
  lamps: List<Lamp>,
  scores: List<Int>,
  cues: List<Cue>,
  refused: List<Command>,
}

// Earlier displays have shown the log's first `already_shown` entries.
pub fn display_at(referee: Referee, now: Int, already_shown: Size) -> Display {
  board = referee.game.board
  scores = referee.game.tally.scores
  Display {
    question: board.number,
    stage: stage_of(board.phase),
    time_left: board.time_left(now),
    lamps: List.filled_by(scores.size, podium => lamp_of(referee, podium, now)),
    scores,
    cues: cues_since(referee, already_shown),
    refused: referee.log.entries[already_shown..].filter_map(entry => refused_command(entry.event)),
  }
}

fn stage_of(phase: Phase) -> Stage {
  match phase {
    :idle => :idle
    :reading => :reading
    :open(_, _) => :open
    :buzzed(buzz) => if buzz.answering is none { :tied } else { :answering }
  }
}

fn lamp_of(referee: Referee, podium: Podium, now: Int) -> Lamp {
  claim (result is :answering) == (referee.game.board.answering() == podium)

  board = referee.game.board
  if board.answering() == podium { return :answering }
  if board.phase is :buzzed(buzz) and buzz.has(podium) { return :tied }
  if board.answered_wrong.has(podium) { return :wrong }
  if referee.is_locked_out(podium, now) { return :locked_out }
  if board.phase is :open(_, _) { :ready } else { :dark }
}

fn cues_since(referee: Referee, first: Size) -> List<Cue> {
  require first <= referee.log.entries.size

  var cues = List<Cue>()
  for index in first..referee.log.entries.size {
    invariant cues.count_of(:open)
      == referee.log.turns[first..index].count(turn => turn.is_opening())

    if cue_for(referee.log.entries[index].event) is some(cue) { cues.push(cue) }
    if referee.log.openings.has(index) { cues.push(:open) }
  }

  cues
}

// This leaves out `open`, since an event doesn't say whether it started the countdown.
fn cue_for(event: Event) -> Cue? {
  match event {
    :won(_) => :buzz
    :tied(_) => :tie
    :rejected(_, :early(_)) => :too_early
    :time_up => :time_up
    :obeyed(:correct, _) => :correct
    :obeyed(:wrong, _) => :wrong
    :obeyed(command, _) if command.appealed() is not none => :appeal
    :measured(_, _) | :rejected(_, _) | :obeyed(_, _) | :refused(_, _) | :scored(_, _) => none
  }
}

fn refused_command(event: Event) -> Command? {
  if event is :refused(command, _) { command } else { none }
}

// One line, for the crew's monitor.
pub Display is Shown {
  fn text(self) -> Text {
    // This rounds up, so that the clock never shows 0.0 while there's time to press.
    tenths = @time_left.ceil_div(second / 10)
    var line = "Q{@question} {@stage.name.pad_end(9)} {tenths / 10}.{tenths % 10} s "
    for podium, lamp in @lamps {
      line.add(" [{lamp.name.pad_end(10)} {"{@scores[podium]}".pad_start(3)}]")
    }

    for cue in @cues { line.add(" *{cue}*") }
    for command in @refused { line.add(" (refused: {command})") }
    line
  }
}
