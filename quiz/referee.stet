// Judges each press, hands each command to the game, and logs what came of it. It has to be given
// them in order of time.
import ../wire/podium { Podium }
import ../wire/scanner { Press }
import ../wire/timing { Nanos, is_tie, uncertainty }
import ./evidence { Entry, Event, Rejection, commands_in, presses_in }
import ./fairness
import ./game { Game }
import ./host { Command, TimedCommand }
import ./logbook { Logbook }

pub type Referee {
  pub readonly game: Game,
  pub readonly log: Logbook = Logbook(),
  pub readonly lockout: Nanos,
  pub readonly grace: Nanos,

  // When each podium's latest lockout ends, if it has had one.
  pub readonly locked_until: List<Int?>,
}
  // Only the host changes the scores, the sheets, the current question or who has answered wrong.
  claim every pub method except [command] {
    identical(@game.tally, old @game.tally)
      and @game.board.number == old @game.board.number
      and @game.board.answered_wrong == old @game.board.answered_wrong
  }

  // A countdown only ever starts at an opening, which a display has to sound.
  claim every pub method {
    if @game.board.phase != old @game.board.phase
        and @game.board.phase is :open(start, end)
        and start < end {
      @log.turns.get(old @log.entries.size) is some(turn) and turn.is_opening()
    }
  }

// The log is fair, its lockouts still stand, and it hasn't gone past the end of a running
// countdown.
pub spec fn Referee.is_fair(self) -> Bool {
  fairness.is_fair(@log.turns, @lockout, @grace)
    and (every turn in @log.turns { turn.has_lockout_in(@locked_until) })
    and if @game.board.phase is :open(_, deadline) { @is_by(deadline + 150) }
}

// Whether nothing has been logged after this time.
pub spec fn Referee.is_by(self, time: Int) -> Bool {
  every turn in @log.turns { turn.is_by(time) }
}

// Whether all that's been logged was rightly settled without this press.
pub spec fn Referee.precedes(self, press: Press) -> Bool {
  every turn in @log.turns { turn.precedes(press) }
}

// Whether a press or a command at this time can be the next to be logged.
pub spec fn Referee.is_ready_at(self, now: Int) -> Bool {
  @is_fair() and @is_by(now) and if @game.board.phase is :open(_, deadline) { now < deadline + 150 }
}

// Whether the log is as it was, with nothing added that's later than `now`.
pub spec fn Referee.continues(self, before: Referee, now: Int) -> Bool {
  before.log.entries.is_prefix_of(@log.entries) and every time: Int {
    if time >= now and before.is_by(time) { @is_by(time) }
  }
}

// The log begins with each podium's measured delay.
pub fn Referee.new(
  delays: [Int],
  lockout: Nanos,
  grace: Nanos,
  stop_at_zero: Bool = false,
) -> Referee {
  claim result.is_fair() and every turn in result.log.turns { turn.entry.event is :measured(_, _) }

  // Everyone starts level, with no score and no lockout.
  claim result.game.tally.scores.size == delays.size
    and result.game.tally.scores.all(score => score == 0)
  claim result.locked_until.all(until => until is none)

  locked_until = List<Int?>.filled(delays.size, none)
  var referee = Referee { game: Game(delays.size, stop_at_zero), lockout, grace, locked_until }
  for podium, delay in delays {
    invariant every turn in referee.log.turns { turn.entry.event is :measured(_, _) }

    referee.add_entry(0, :measured(podium, delay))
  }

  referee
}

// Ends the question if its time has run out. That waits for the timing uncertainty, since a press
// that was really in time can be measured as that much later.
pub fn Referee.pass_time(edit self, now: Int) {
  claim @locked_until == old @locked_until
  claim @continues(old self, now) and presses_in(@log.entries) == presses_in(old @log.entries)
  claim commands_in(@log.entries) == commands_in(old @log.entries)
  claim if (old self).is_fair() and (old self).is_by(now) { @is_ready_at(now) }
  claim every press: Press {
    if press.at >= now and (old self).precedes(press) { @precedes(press) }
  }

  // Only a countdown runs out, so waiting never costs a podium its turn.
  claim @game.board == old @game.board
    or (old @game.board.phase is :open(_, deadline) and now >= deadline + 150)
  claim @game.board.time_left(now) == (old @game.board).time_left(now)

  if @game.board.phase is :open(_, deadline) and now >= deadline + uncertainty {
    @add_entry(deadline + uncertainty, :time_up)
    @game.run_out_of_time(now)
  }
}

// Returns whether the command was obeyed.
pub fn Referee.command(edit self, command: Command, now: Int) -> ignorable Bool {
  // Nothing that the host does lifts a lockout.
  claim @locked_until == old @locked_until
  claim @continues(old self, now) and presses_in(@log.entries) == presses_in(old @log.entries)
  claim commands_in(@log.entries)
    == commands_in(old @log.entries) + [TimedCommand { at: now, command }]
  claim if (old self).is_ready_at(now) { @is_fair() }
  claim every press: Press {
    if press.at > now and (old self).precedes(press) { @precedes(press) }
  }

  // The proof that an undo is exact goes by this, one command at a time.
  claim @game.keeps_history(old @game, command, now, result)

  scores_before = @game.tally.scores
  number = @game.obey(command, now) catch refusal {
    @add_entry(now, :refused(command, refusal))
    return false
  }

  @add_entry_under(number, now, :obeyed(command, @game.board.time_left(now)))
  for podium, before in scores_before {
    // The prover can find this for itself, but only by a long search.
    invariant if (old self).is_ready_at(now) { @is_fair() and @is_by(now) }

    score = @game.tally.scores[podium]
    if score != before { @add_entry_under(number, now, :scored(podium, score)) }
  }

  true
}

pub fn Referee.is_locked_out(self, podium: Podium, time: Int) -> Bool {
  @locked_until[podium] is some(until) and time < until
}

// Why a press can't win, or none if it's eligible.
pub fn Referee.rejection(self, press: Press) -> Rejection? {
  claim (result is none)
    == (@game.board.phase is :open(opened_at, deadline)
      and opened_at < deadline
      and press.at - 150 < deadline
      and not @game.board.answered_wrong.has(press.podium)
      and not @is_locked_out(press.podium, press.at - 150))

  // A margin is from the press that stopped the clock, and is never one that's too close to call.
  claim if result is some(:beaten(margin)) {
    @game.board.phase is :buzzed(buzz) and margin == press.at - buzz.at and margin >= 300
  }

  earliest = press.at - uncertainty
  match @game.board.phase {
    :idle => :closed
    :reading => :early(press.at + @lockout)
    _ if @game.board.answered_wrong.has(press.podium) => :already_answered
    // This comes before the lockout, since an early press starts that again.
    :buzzed(buzz) if press.at - buzz.at >= @grace and not buzz.has(press.podium) =>
      :early(press.at + @lockout)
    _ if @locked_until[press.podium] is some(until) and earliest < until => :locked_out(until)
    :buzzed(buzz) if buzz.has(press.podium) => :already_buzzed
    // A press this close would have tied, if the clock hadn't run out between the two.
    :buzzed(buzz) if is_tie(buzz.at, press.at) => :closed
    :buzzed(buzz) => :beaten(press.at - buzz.at)
    :open(opened_at, deadline) if max(earliest, opened_at) >= deadline => :closed
    :open(_, _) => none
  }
}

pub spec fn is_in_time_order(presses: [Press]) -> Bool {
  every later in 0..presses.size {
    every earlier in 0..later { presses[earlier].at <= presses[later].at }
  }
}

// Judges the first of the waiting presses, together with its close rivals if it's eligible.
// Returns the presses that it judged. An ineligible rival keeps its place in line, since a command
// may come before it.
pub fn Referee.judge(edit self, waiting: [Press]) -> ignorable List<Press> {
  require waiting.size > 0

  claim result.has(waiting[0])
  claim @continues(old self, waiting[0].at)
    and presses_in(@log.entries) == presses_in(old @log.entries) + result
  claim commands_in(@log.entries) == commands_in(old @log.entries)

  // The verdict is fair to the presses that it names, to those left waiting, and to any that are
  // too late to tie.
  claim if is_in_time_order(waiting)
      and (old self).is_ready_at(waiting[0].at)
      and (every press in waiting { (old self).precedes(press) }) {
    @is_fair()
  }

  claim every press: Press {
    is_left = press.at >= waiting[0].at + 300 or result.count_of(press) < waiting.count_of(press)
    if is_in_time_order(waiting) and is_left and (old self).precedes(press) { @precedes(press) }
  }

  // The contenders are exactly the eligible presses that can't be told from the first.
  claim if is_in_time_order(waiting) and (old self).rejection(waiting[0]) is none {
    @game.board.phase is :buzzed(buzz) and every press: Press {
      buzz.contenders.has(press)
        == (waiting.has(press)
          and press.at < waiting[0].at + 300
          and (old self).rejection(press) is none)
    }
  }

  // The first press stops the clock. A lone contender gets to answer, and in a tie nobody does yet.
  claim if (old self).rejection(waiting[0]) is none {
    @game.board.phase is :buzzed(buzz)
      and buzz.at == waiting[0].at
      and buzz.answering == if buzz.contenders.size == 1 { some(waiting[0].podium) } else { none }
  }

  // An early press starts a whole lockout for its podium, and no other press changes any.
  claim @locked_until.size == old @locked_until.size
  claim every podium, until in @locked_until {
    if fairness.is_early(waiting[0], old @game.board, @grace) and podium == waiting[0].podium {
      until is some(end) and end == waiting[0].at + @lockout
    } else {
      until == (old @locked_until)[podium]
    }
  }

  claim if (old self).rejection(waiting[0]) is not none { @game.board == old @game.board }
  claim @game.board.time_left(waiting[0].at) == (old @game.board).time_left(waiting[0].at)

  first = waiting[0]
  if @rejection(first) is some(rejection) {
    if rejection is :early(until) { @locked_until[first.podium] = until }
    @add_entry(first.at, :rejected(first, rejection))
    return [first]
  }

  size = waiting.find_where(press => not is_tie(first.at, press.at)) else waiting.size
  contenders = waiting[..size].filter(press => @rejection(press) is none)
  @add_entry(first.at, if contenders is [winner] { :won(winner) } else { :tied(contenders) })
  @game.buzz_in(first.at, contenders)
  contenders
}

// Logs an entry that belongs to the current question.
fn Referee.add_entry(edit self, at: Int, take event: Event) {
  @add_entry_under(@game.board.number, at, event)
}

fn Referee.add_entry_under(edit self, question: Size, at: Int, take event: Event) {
  @log.add(Entry { at, question, event }, @game.board, @locked_until)
}
