// The evidence log: every press and command, and what came of it.
import ../wire/podium { Podium }
import ../wire/scanner { Press }
import ../wire/timing { second, tie_window, uncertainty }
import ./host { Command, Question, Refusal, TimedCommand }

// Why a press didn't win.
pub type Rejection =
  | closed           // No question was open.
  | early(Int)       // The buzzers had yet to open or reopen. The lockout ends at this time.
  | locked_out(Int)  // The podium was serving a lockout that ends at this time.
  | already_answered
  | already_buzzed  // The podium had won or tied, and was answering or waiting to.
  | beaten(Int)     // It came this long after the first eligible press.

pub type Event =
  | measured(Podium, Int)  // The number is the podium's delay from the desk.
  | won(Press)
  | tied(List<Press>)
  | rejected(Press, Rejection)
  | time_up
  | obeyed(Command, Int)  // The number is what the countdown showed afterward.
  | refused(Command, Refusal)
  | scored(Podium, Int)  // The number is the podium's new score.

// `question` is the number of the question that the entry belongs to, or 0 before the first.
pub data Entry { at: Int, question: Size, event: Event }

// The presses that an entry gives a verdict on.
pub spec fn Entry.presses(self) -> [Press] {
  match @event {
    :won(press) | :rejected(press, _) => [press]
    :tied(presses) => presses
    :measured(_, _) | :time_up | :obeyed(_, _) | :refused(_, _) | :scored(_, _) => []
  }
}

pub spec fn presses_in(log: [Entry]) -> [Press] { log.flat_map(entry => entry.presses()) }

spec fn Entry.commands(self) -> [TimedCommand] {
  if @event is :obeyed(command, _) | :refused(command, _) {
    [TimedCommand { at: @at, command }]
  } else {
    []
  }
}

pub spec fn commands_in(log: [Entry]) -> [TimedCommand] { log.flat_map(entry => entry.commands()) }

// One line that the crew can read out.
pub Entry is Shown {
  fn text(self) -> Text { "{in_seconds(@at)}  {describe_event(@event, @question)}" }
}

fn describe_event(event: Event, number: Size) -> Text {
  match event {
    :measured(podium, delay) => "podium {podium} is {delay} ns down the chain"
    :won(press) => "first: {describe_press(press)}"
    :tied(presses) => "tie, under {tie_window} ns apart: {presses.map(describe_press).join("; ")}"
    :rejected(press, rejection) => "{describe_rejection(rejection)}: {describe_press(press)}"
    :time_up => "time is up"
    :obeyed(:ask(question), left) =>
      "host: ask question {number} for {describe_stakes(question)}, with {in_seconds(left)} left"
    :obeyed(command, left) => "host: {describe_command(command)}, with {in_seconds(left)} left"
    :refused(command, :out_of_turn) => "host: {describe_command(command)}, refused as out of turn"
    :refused(command, :not_open_to_appeal) =>
      "host: {describe_command(command)}, refused as not open to appeal"
    :scored(podium, score) => "podium {podium} now has {score}"
  }
}

// Gives the span that the real press is known to lie in, and the raw stamp that it came from.
fn describe_press(press: Press) -> Text {
  middle = in_seconds(press.at - uncertainty / 2)
  "podium {press.podium} at {middle} ±{uncertainty / 2} ns (stamp {press.stamp})"
}

fn describe_rejection(rejection: Rejection) -> Text {
  match rejection {
    :closed => "buzzers closed"
    :early(until) => "early, so locked out until {in_seconds(until)}"
    :locked_out(until) => "still locked out until {in_seconds(until)}"
    :already_answered => "already answered"
    :already_buzzed => "already buzzed in"
    :beaten(margin) => "beaten by {margin} ns"
  }
}

fn describe_command(command: Command) -> Text {
  match command {
    :ask(question) => "ask for {describe_stakes(question)}"
    :choose(podium) => "choose podium {podium}"
    :allow(number, podium) => "allow podium {podium} on question {number}"
    :disallow(number, podium) => "disallow podium {podium} on question {number}"
    :strike(number) => "strike question {number}"
    :open | :correct | :wrong | :scrap | :undo => "{command}"
  }
}

fn describe_stakes(question: Question) -> Text { "+{question.points}/-{question.penalty}" }

// The span of a press at the studio's very start can be centered before 0.
fn in_seconds(time: Int) -> Text {
  sign = if time < 0 { "-" } else { "" }
  "{sign}{time.abs() / second}.{(time.abs() % second).zero_pad(9)} s"
}
