const press = Press { podium: 2, at: 1_000_000_150, stamp: 5760 }
const pressed = "podium 2 at 1.000000075 s ±75 ns (stamp 5760)"

test in_seconds {
  0              => "0.000000000 s"
  -25            => "-0.000000025 s"
  61_000_000_007 => "61.000000007 s"
}

fn line_for(event: Event) -> Text { describe_event(event, 1) }

test line_for {
  :won(press)                         => "first: {pressed}"
  :tied([press, press])               => "tie, under 300 ns apart: {pressed}; {pressed}"
  :rejected(press, :beaten(450))      => "beaten by 450 ns: {pressed}"
  :rejected(press, :closed)           => "buzzers closed: {pressed}"
  :rejected(press, :already_answered) => "already answered: {pressed}"
  :rejected(press, :already_buzzed)   => "already buzzed in: {pressed}"
  :refused(:choose(7), :out_of_turn)  => "host: choose podium 7, refused as out of turn"
}

expect "{Entry { at: 5, question: 1, event: :time_up }}" == "0.000000005 s  time is up"
