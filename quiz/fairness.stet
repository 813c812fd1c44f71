// What makes a log fair. Only proofs use this, and it shares no logic with the referee.
import ../wire/scanner { Press }
import ./board { Board }
import ./evidence { Entry, Rejection }

// An entry of the log, and how things stood as it was written.
pub spec data Turn { entry: Entry, board: Board, locked_until: List<Int?> }

// Whether a press was eligible at this turn. It really came up to 150 ns before its measured time.
pub spec fn Turn.allows(self, press: Press) -> Bool {
  is_locked_out = @locked_until.get(press.podium) is some(some(end)) and press.at - 150 < end
  @board.phase is :open(opened_at, deadline)
    and opened_at < deadline
    and press.at - 150 < deadline
    and not @board.answered_wrong.has(press.podium)
    and not is_locked_out
}

// Whether a press jumped the gun on an opening or a reopening that its podium could have won.
pub spec fn is_early(press: Press, board: Board, grace: Int) -> Bool {
  match board.phase {
    :reading => true
    :buzzed(buzz) => press.at >= buzz.at + grace
      and not board.answered_wrong.has(press.podium)
      and every leader in buzz.contenders { leader.podium != press.podium }
    :idle | :open(_, _) => false
  }
}

// Whether the reason that a press was given is true of it.
spec fn Turn.bears_out(self, reason: Rejection, press: Press, lockout: Int) -> Bool {
  match reason {
    :closed => match @board.phase {
      :idle | :reading => true
      :open(opened_at, deadline) => opened_at >= deadline or press.at - 150 >= deadline
      :buzzed(buzz) => press.at < buzz.at + 300
    }
    :early(end) => end == press.at + lockout
    :locked_out(end) =>
      @locked_until.get(press.podium) is some(some(until)) and until == end and press.at - 150 < end
    :already_answered => @board.answered_wrong.has(press.podium)
    :already_buzzed => @board.phase is :buzzed(buzz)
      and any leader in buzz.contenders { leader.podium == press.podium }
    // Only other podiums can beat a press, and only by a margin that isn't too close to call.
    :beaten(margin) => @board.phase is :buzzed(buzz)
      and margin == press.at - buzz.at
      and margin >= 300
      and every leader in buzz.contenders { leader.podium != press.podium }
  }
}

// Whether this entry's verdict follows from how things stood.
pub spec fn Turn.is_just(self, lockout: Int, grace: Int) -> Bool {
  at = @entry.at
  match @entry.event {
    :won(press) => press.at == at and @allows(press)
    :tied(presses) => presses.size >= 2
      and (any press in presses { press.at == at })
      and every press in presses { at <= press.at < at + 300 and @allows(press) }
    :rejected(press, reason) => press.at == at
      and not @allows(press)
      and (reason is :early(_)) == is_early(press, @board, grace)
      and @bears_out(reason, press, lockout)
    :time_up => @board.phase is :open(_, deadline) and at == deadline + 150
    :measured(_, _) | :obeyed(_, _) | :refused(_, _) | :scored(_, _) => true
  }
}

// Whether the host opened the buzzers at this turn, or set the countdown running by any command.
pub spec fn Turn.is_opening(self) -> Bool {
  :obeyed(command, _) = @entry.event else return false
  command is :open or (@board.phase is :open(_, deadline) and @entry.at < deadline)
}

// Whether this turn came no later than a time. The chain is measured before the show starts.
pub spec fn Turn.is_by(self, time: Int) -> Bool {
  @entry.event is :measured(_, _) or @entry.at <= time
}

// Whether it was right to leave a press until after this turn.
pub spec fn Turn.precedes(self, press: Press) -> Bool {
  match @entry.event {
    :measured(_, _) => true
    :won(_) | :tied(_) => press.at >= @entry.at + if @allows(press) { 300 } else { 0 }
    :rejected(_, _) | :time_up => press.at >= @entry.at
    :obeyed(_, _) | :refused(_, _) | :scored(_, _) => press.at > @entry.at
  }
}

// Whether any lockout that this turn began is still there in full.
pub spec fn Turn.has_lockout_in(self, locked_until: [Int?]) -> Bool {
  :rejected(press, :early(end)) = @entry.event else return true
  locked_until.get(press.podium) is some(some(until)) and until >= end
}

pub spec fn Turn.may_follow(self, earlier: Turn) -> Bool {
  earlier.is_by(@entry.at)
    and earlier.has_lockout_in(@locked_until)
    and every press in @entry.presses() { earlier.precedes(press) }
}

pub spec fn is_fair(turns: [Turn], lockout: Int, grace: Int) -> Bool {
  every later, turn in turns {
    turn.is_just(lockout, grace) and every earlier in 0..later { turn.may_follow(turns[earlier]) }
  }
}
