// Puts presses and commands back into the order in which they happened.
//
// A command reaches the desk at once, but a press takes a scan or two. So both wait here until
// nothing earlier can still be on its way.
import ../wire/scanner { Press }
import ./board { Command }
import ./referee { Referee }

data TimedCommand { at: Int, command: Command }

pub type Timeline { presses: List<Press>, commands: Deque<TimedCommand> }

pub fn Timeline.new() -> Timeline { Timeline { presses: [], commands: Deque() } }

pub fn Timeline.add_presses(edit self, presses: [Press]) { @presses.extend(presses) }

// Whether a command at this time would keep the commands in order.
pub fn Timeline.is_in_order(self, at: Int) -> Bool {
  last = @commands.last() else return true
  last.at <= at
}

pub fn Timeline.add_command(edit self, at: Int, command: Command) {
  require @is_in_order(at)

  @commands.push_back(TimedCommand { at, command })
}

// Gives the referee everything that happened up to `end`.
pub fn Timeline.play_until(edit self, edit referee: Referee, end: Int) {
  @presses.sort_by(press => (press.at, press.podium))

  var judged = 0
  while @presses.get(judged) is some(press) and press.at <= end {
    // A press really came before its measured time, so it goes ahead of a command at that time.
    play_commands(edit @commands, edit referee, press.at - 1)
    referee.pass_time(press.at)
    settled = referee.judge(@presses[judged..])
    move_to_front(edit @presses[judged..], settled)
    judged += settled.size
  }

  @presses.remove_range(0, judged)
  play_commands(edit @commands, edit referee, end)
  referee.pass_time(end)
}

fn play_commands(edit commands: Deque<TimedCommand>, edit referee: Referee, end: Int) {
  while commands.first() is some(next) and next.at <= end {
    referee.pass_time(next.at)
    referee.command(next.command, next.at)
    commands.pop_front()
  }
}

// Keeps the other presses in order.
fn move_to_front(edit presses: [Press], chosen: [Press]) {
  for place, press in chosen {
    distance = presses[place..].find(press) else panic("only waiting presses are judged")
    for at in reverse place..place + distance { presses.swap(at, at + 1) }
  }
}
