// Puts presses and commands back into the order in which they happened.
//
// A command reaches the desk at once, but a press takes a scan or two. So both wait here until
// nothing earlier can still be on its way.
import ../wire/scanner { Press }
import ./board { Command }
import ./evidence { presses_in }
import ./referee { Referee, is_in_time_order }

data TimedCommand { at: Int, command: Command }

pub type Timeline { pub readonly presses: List<Press>, commands: Deque<TimedCommand> }

pub fn Timeline.new() -> Timeline { Timeline { presses: [], commands: Deque() } }

pub fn Timeline.add_presses(edit self, presses: [Press]) { @presses.extend(presses) }

// Whether a command at this time would keep the commands in order.
pub fn Timeline.is_in_order(self, at: Int) -> Bool {
  last = @commands.last() else return true
  last.at <= at
}

pub fn Timeline.add_command(edit self, at: Int, command: Command) {
  require @is_in_order(at)

  @commands.push_back(TimedCommand { at, command })
}

// Gives the referee everything that happened up to `end`.
pub fn Timeline.play_until(edit self, edit referee: Referee, end: Int) {
  // No press is lost or judged twice, and only later ones are left waiting.
  claim every press: Press {
    presses_in(referee.log).count_of(press) + @presses.count_of(press)
      == presses_in(old referee.log).count_of(press) + (old @presses).count_of(press)
  }

  claim every press in @presses { press.at > end }
  claim (old referee.log).is_prefix_of(referee.log)

  @presses.sort_by(press => (press.at, press.podium))

  var judged = 0
  while @presses.get(judged) is some(press) and press.at <= end {
    invariant 0 <= judged <= @presses.size and is_in_time_order(@presses[judged..])
    invariant (old referee.log).is_prefix_of(referee.log)
    invariant every each: Press {
      presses_in(referee.log).count_of(each) + @presses[judged..].count_of(each)
        == presses_in(old referee.log).count_of(each) + (old @presses).count_of(each)
    }

    // A press really came before its measured time, so it goes ahead of a command at that time.
    play_commands(edit @commands, edit referee, press.at - 1)
    referee.pass_time(press.at)
    settled = referee.judge(@presses[judged..])
    move_to_front(edit @presses[judged..], settled)
    judged += settled.size
  }

  @presses.remove_range(0, judged)
  play_commands(edit @commands, edit referee, end)
  referee.pass_time(end)
}

fn play_commands(edit commands: Deque<TimedCommand>, edit referee: Referee, end: Int) {
  claim (old referee.log).is_prefix_of(referee.log)
  claim presses_in(referee.log) == presses_in(old referee.log)

  while commands.first() is some(next) and next.at <= end {
    referee.pass_time(next.at)
    referee.command(next.command, next.at)
    commands.pop_front()
  }
}

// Keeps the other presses in order.
fn move_to_front(edit presses: [Press], chosen: [Press]) {
  claim is_permutation(presses, old presses) and chosen.is_prefix_of(presses)
  claim if is_in_time_order(old presses) { is_in_time_order(presses[chosen.size..]) }

  for place, press in chosen {
    invariant is_permutation(presses, old presses) and chosen[..place].is_prefix_of(presses)
    invariant if is_in_time_order(old presses) { is_in_time_order(presses[place..]) }

    spec before = presses
    distance = presses[place..].find(press) else panic("only waiting presses are judged")
    for at in reverse place..place + distance {
      invariant is_permutation(presses, old presses)
      invariant every index in 0..presses.size {
        presses[index]
          == if index == at {
            press
          } else if at < index <= place + distance {
            before[index - 1]
          } else {
            before[index]
          }
      }

      presses.swap(at, at + 1)
    }
  }
}
