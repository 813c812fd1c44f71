// Puts presses and commands back into the order in which they happened.
//
// A command reaches the desk at once, but a press takes a scan or two. So both wait here until
// nothing earlier can still be on its way.
import ../wire/scanner { Press }
import ./evidence { commands_in, presses_in }
import ./host { Command, TimedCommand }
import ./referee { Referee, is_in_time_order }

pub type Timeline { pub readonly presses: List<Press>, commands: Deque<TimedCommand> }
  claim are_in_order(@commands.items())

spec fn are_in_order(commands: [TimedCommand]) -> Bool {
  every later in 0..commands.size {
    every earlier in 0..later { commands[earlier].at <= commands[later].at }
  }
}

// Whether the referee has fairly dealt with everything up to `end`, and nothing that's waiting, or
// that's measured 300 ns after that, could have changed a verdict.
pub spec fn Timeline.is_played_until(self, referee: Referee, end: Int) -> Bool {
  referee.is_fair()
    and referee.is_by(end)
    and (every next in @commands.items() { next.at > end })
    and (every press in @presses { press.at > end and referee.precedes(press) })
    and every press: Press {
      if press.at >= end + 300 { referee.precedes(press) }
    }
}

// Every command that the host has given, whether it's logged or still waiting.
pub spec fn Timeline.all_commands(self, referee: Referee) -> [TimedCommand] {
  commands_in(referee.log.entries) + @commands.items()
}

pub fn Timeline.new() -> Timeline { Timeline { presses: [], commands: Deque() } }

pub fn Timeline.add_presses(edit self, presses: [Press]) { @presses.extend(presses) }

// Where a new command goes among those that are waiting: after any that have the same time.
pub fn Timeline.place_for(self, at: Int) -> Size {
  @commands.size.partition_point(index => @commands[index].at <= at)
}

pub fn Timeline.add_command(edit self, at: Int, command: Command) {
  @commands.insert(@place_for(at), TimedCommand { at, command })
}

// Gives the referee everything that happened up to `end`.
pub fn Timeline.play_until(edit self, edit referee: Referee, end: Int) {
  proved require referee.is_fair(), referee.is_by(end)
  proved require every next in @commands.items() { referee.is_by(next.at) }
  proved require every press: Press {
    if @presses.has(press) or press.at >= end + 300 { referee.precedes(press) }
  }

  claim @is_played_until(referee, end)

  // No command or press is lost, or judged twice.
  claim @all_commands(referee) == (old self).all_commands(old referee)
  claim every press: Press {
    presses_in(referee.log.entries).count_of(press) + @presses.count_of(press)
      == presses_in(old referee.log.entries).count_of(press) + (old @presses).count_of(press)
  }

  claim (old referee.log.entries).is_prefix_of(referee.log.entries)

  @presses.sort_by(press => (press.at, press.podium))

  var judged = 0
  while @presses.get(judged) is some(press) and press.at <= end {
    invariant 0 <= judged <= @presses.size and is_in_time_order(@presses[judged..])
    invariant referee.is_fair() and referee.is_by(end) and are_in_order(@commands.items())
    invariant every each: Press {
      if @presses[judged..].has(each) or each.at >= end + 300 { referee.precedes(each) }
    }

    invariant every each: Press {
      presses_in(referee.log.entries).count_of(each) + @presses[judged..].count_of(each)
        == presses_in(old referee.log.entries).count_of(each) + (old @presses).count_of(each)
    }

    // A press really came before its measured time, so it goes ahead of a command at that time.
    play_commands(edit @commands, edit referee, press.at - 1)
    referee.pass_time(press.at)

    spec waiting = @presses[judged..]

    // Those commands came before every press that's waiting or still to arrive.
    prove every each: Press {
      if waiting.has(each) or each.at >= end + 300 {
        each.at >= press.at and referee.precedes(each)
      }
    }

    settled = referee.judge(@presses[judged..])
    move_to_front(edit @presses[judged..], settled)
    judged += settled.size
    prove every each: Press {
      settled.count_of(each) + @presses[judged..].count_of(each) == waiting.count_of(each)
    }

    prove every each in @presses[judged..] {
      settled.count_of(each) < waiting.count_of(each) and waiting.has(each)
    }
  }

  @presses.remove_range(0, judged)
  play_commands(edit @commands, edit referee, end)
  referee.pass_time(end)
}

fn play_commands(edit commands: Deque<TimedCommand>, edit referee: Referee, end: Int) {
  proved require referee.is_fair(), are_in_order(commands.items())
  proved require every next in commands.items() { referee.is_by(next.at) }

  claim referee.is_fair() and referee.continues(old referee, end) and are_in_order(commands.items())
  claim commands_in(referee.log.entries) + commands.items()
    == commands_in(old referee.log.entries) + (old commands).items()
  claim presses_in(referee.log.entries) == presses_in(old referee.log.entries)
  claim every next in commands.items() { next.at > end and referee.is_by(next.at) }
  claim every press: Press {
    if press.at > end and (old referee).precedes(press) { referee.precedes(press) }
  }

  while commands.first() is some(next) and next.at <= end {
    invariant commands_in(referee.log.entries) + commands.items()
      == commands_in(old referee.log.entries) + (old commands).items()
    invariant every later in commands.items() { referee.is_by(later.at) }

    referee.pass_time(next.at)
    referee.command(next.command, next.at)
    commands.pop_front()
  }
}

// Keeps the other presses in order.
fn move_to_front(edit presses: [Press], chosen: [Press]) {
  claim is_permutation(presses, old presses) and chosen.is_prefix_of(presses)
  claim if is_in_time_order(old presses) { is_in_time_order(presses[chosen.size..]) }

  for place, press in chosen {
    invariant if is_in_time_order(old presses) { is_in_time_order(presses[place..]) }

    spec before = presses
    distance = presses[place..].find(press) else panic("only waiting presses are judged")
    for at in reverse place..place + distance {
      invariant every index in 0..presses.size {
        presses[index]
          == if index == at {
            press
          } else if at < index <= place + distance {
            before[index - 1]
          } else {
            before[index]
          }
      }

      presses.swap(at, at + 1)
    }
  }
}
