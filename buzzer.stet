// A chain of quiz podiums that decides who really pressed first, whatever the cables' delays.
//
// Make a Studio, give it presses and the host's commands, and advance it once a video frame. It
// reads no clock, so the same input always gives the same verdict. All times are in nanoseconds.

pub module

part studio_laws

import ./quiz/display
import ./quiz/evidence
import ./quiz/host
import ./quiz/record as records
import ./quiz/referee { Referee }
import ./quiz/scoring
import ./quiz/sheet as sheets
import ./quiz/timeline { Timeline }
import ./wire/button { Edge }
import ./wire/chain { Chain }
import ./wire/podium as podiums
import ./wire/scanner as scanning
import ./wire/timing

pub type Stamp = timing.Stamp

pub const microsecond = timing.microsecond
pub const millisecond = timing.millisecond
pub const second = timing.second

// Presses that are really this close always tie. A lead of three times this always wins.
pub const uncertainty = timing.uncertainty

pub type Nanos = timing.Nanos
pub type Podium = podiums.Podium
pub type DebounceMs = podiums.DebounceMs
pub type BadChain = scanning.BadChain
pub type Press = scanning.Press
pub type Question = host.Question
pub type Command = host.Command
pub type Display = display.Display
pub type Stage = display.Stage
pub type Lamp = display.Lamp
pub type Cue = display.Cue
pub type Entry = evidence.Entry
pub type Event = evidence.Event
pub type Rejection = evidence.Rejection
pub type Refusal = host.Refusal
pub type Record = records.Record
pub type Status = sheets.Status

pub type FrameRate = u16 where it >= 1

pub data Settings {
  frames_per_second: FrameRate = 60,
  debounce_ms: DebounceMs = 20,
  lockout: Nanos = 250 * millisecond,

  // For this long after a win or a tie, a press has only lost the race. From then on, it's early.
  grace: Nanos = second,

  // A wrong answer costs no more than the podium had when it answered, so no score goes below 0.
  stop_at_zero: Bool = false,
}

// A button's contacts touch for `closed`, and then fly apart for `open`.
pub data Bounce { closed: Nanos, open: Nanos }

pub type BadInput = no_such_podium | in_the_past | out_of_order | too_far_ahead

BadInput is Shown {
  fn text(self) -> Text {
    match self {
      :no_such_podium => "the chain has no such podium"
      :in_the_past => "the studio has already advanced past that time"
      :out_of_order => "that button already has a later input"
      :too_far_ahead => "that press would end after the studio's last nanosecond"
    }
  }
}

// A call that fails leaves the studio as it was.
pub type Studio {
  pub readonly now: Nanos = 0,
  chain: Chain,
  scanner: scanning.Scanner,
  timeline: Timeline = Timeline(),
  referee: Referee,
}
  // The scans have missed nothing and aren't behind, and all that they've settled has been judged.
  claim @scanner.is_in_step_with(@chain, @now)
  claim if @now > 0 {
    @scanner.settled_until() >= @now - @scanner.settle_time() + 150
  }
  claim @timeline.is_played_until(@referee, @scanner.settled_until())

  // Each real press that a scan has reached is in the log, or else is too recent to be settled.
  claim every press: Press {
    evidence.presses_in(@referee.log.entries).count_of(press) + @timeline.presses.count_of(press)
      == scanning.real_count(press, @chain)
  }

  // No call changes the settings, or anything that's been logged.
  claim every pub method {
    @has_settings_of(old self) and (old self).log().is_prefix_of(@log())
  }
  claim every pub method {
    if fails { identical(self, old self) }
  }

// Every command that the host has given.
spec fn Studio.commands(self) -> [host.TimedCommand] { @timeline.all_commands(@referee) }

spec fn Studio.has_settings_of(self, other: Studio) -> Bool {
  @referee.lockout == other.referee.lockout
    and @referee.grace == other.referee.grace
    and @referee.game.tally.stop_at_zero == other.referee.game.tally.stop_at_zero
    and @settle_time() == other.settle_time()
    and @chain.is_wired_as(other.chain)
}

// Wires up a podium for each cable, and measures the chain. A cable's delay is from the podium
// before it, or for podium 0, from the desk.
pub fn Studio.new(cables: [u32], settings: Settings = Settings {}) -> Studio fails BadChain {
  claim if succeeds {
    result.referee.lockout == settings.lockout
      and result.referee.grace == settings.grace
      and result.referee.game.tally.stop_at_zero == settings.stop_at_zero
      and result.settle_time() <= 1_000_000_000 / settings.frames_per_second
      and result.commands().size == 0
      and result.chain.all_links().size == cables.size
      and every podium, link in result.chain.all_links() {
        link.delay == cables[..podium + 1].sum()
          and link.debounce_ms == settings.debounce_ms
          and link.all_edges().size == 0
      }
  }

  // A chain is accepted if a scan, its bits, the round trip and a margin fit in a frame.
  spec needed = 1_000_000 + 1600 * cables.size + 2 * cables.sum() + 550

  claim if 1 <= cables.size <= 625 and needed <= 1_000_000_000 / settings.frames_per_second {
    succeeds
  }

  chain = Chain(cables, settings.debounce_ms)
  scanner = scanning.Scanner(chain, second / Int(settings.frames_per_second))
  referee = Referee(scanner.delays(), settings.lockout, settings.grace, settings.stop_at_zero)
  Studio { chain, scanner, referee }
}

// Closes or opens one button's contacts. Each button's inputs have to be given in order of time.
pub fn Studio.contact(edit self, podium: Podium, at: Nanos, is_closed: Bool) fails BadInput {
  claim @commands() == (old self).commands() and @chain.differs_only_at(podium, old @chain)
  claim if succeeds {
    @chain.edges(podium) == (old @chain).edges(podium) + [Edge { at, is_closed }]
  }

  claim if podium < @chain.podium_count() and at >= @now {
    succeeds or any edge in @chain.edges(podium) { edge.at > at }
  }

  @check_contact(podium, at)
  @chain.add_edge(podium, Edge { at, is_closed })
}

// Gives a whole press: first contact is at `at`, and after its bounces it's held and let go.
pub fn Studio.press(
  edit self,
  podium: Podium,
  at: Nanos,
  bounces: [Bounce] = [],
  hold: Nanos = 30 * millisecond,
) fails BadInput {
  spec touches = bounces + [Bounce { closed: hold, open: 0 }]

  claim @commands() == (old self).commands() and @chain.differs_only_at(podium, old @chain)
  claim if succeeds {
    earlier = (old @chain).edges(podium)
    earlier.is_prefix_of(@chain.edges(podium))
      and are_edges_of(@chain.edges(podium)[earlier.size..], touches, at)
  }

  claim if podium < @chain.podium_count() and at >= @now and end_of(touches, at) <= 1 << 61 {
    succeeds or any edge in @chain.edges(podium) { edge.at > at }
  }

  @check_contact(podium, at)

  var edges = List<Edge>(), time = at
  for index, bounce in bounces + [Bounce { closed: hold, open: 0 }] {
    invariant time >= at and every edge in edges { edge.at >= at }
    invariant time == end_of(touches[..index], at) and are_edges_of(edges, touches[..index], at)

    edges.push(Edge { at: time, is_closed: true })
    edges.push(Edge { at: time + bounce.closed, is_closed: false })
    time = Nanos.of(time + bounce.closed + bounce.open) else fail :too_far_ahead
  }

  for index, edge in edges {
    invariant @chain.differs_only_at(podium, old @chain)
    invariant @chain.edges(podium) == (old @chain).edges(podium) + edges[..index]
    invariant @scanner.is_in_step_with(@chain, @now)

    @chain.add_edge(podium, edge)
  }
}

spec fn end_of(touches: [Bounce], start: Int) -> Int {
  start + touches.sum(touch => touch.closed + touch.open)
}

// Whether the edges are just a closing and an opening for each touch, one touch after another.
spec fn are_edges_of(edges: [Edge], touches: [Bounce], start: Int) -> Bool {
  edges.size == 2 * touches.size and every index, touch in touches {
    closing = edges[2 * index]
    opening = edges[2 * index + 1]
    closing.is_closed
      and closing.at == end_of(touches[..index], start)
      and not opening.is_closed
      and opening.at == closing.at + touch.closed
  }
}

fn Studio.check_contact(self, podium: Podium, at: Nanos) fails BadInput {
  if podium >= @chain.podium_count() { fail :no_such_podium }
  if at < @now { fail :in_the_past }
  if not @chain.is_in_order(podium, at) { fail :out_of_order }
}

// Gives one of the host's commands, in any order. Whether it makes sense can depend on presses that
// are still in the cable, so one that doesn't is refused later, when its time is settled.
pub fn Studio.command(edit self, command: Command, at: Nanos) fails BadInput {
  claim identical(@chain, old @chain)

  // No command that was given before can stop this one.
  claim succeeds == (at >= @now)

  // It goes after each command with its time or an earlier one, and before the rest.
  claim if succeeds {
    given = (old self).commands()
    any place in 0..=given.size {
      @commands() == given[..place] + [host.TimedCommand { at, command }] + given[place..]
        and every index, other in given { (index < place) == (other.at <= at) }
    }
  }

  if at < @now { fail :in_the_past }

  spec given = @commands()
  spec logged = evidence.commands_in(@referee.log.entries)
  spec place = logged.size + @timeline.place_for(at)
  prove every other in logged { other.at <= at }

  @timeline.add_command(at, command)
  prove @commands() == given[..place] + [host.TimedCommand { at, command }] + given[place..]
}

// Runs the studio up to a time, and returns its display, which is at most `settle_time` behind.
// Give it all the input from before that time first.
pub fn Studio.advance(edit self, to: Nanos) -> ignorable Display fails BadInput {
  claim if to >= old @now { succeeds and @now == to } else { fails }
  claim @commands() == (old self).commands() and @chain.has_same_inputs(old @chain)

  // The display has the referee's scores, question and countdown, and lights up whoever is
  // answering or tied.
  claim if succeeds {
    result.scores == @referee.game.tally.scores
      and result.question == @referee.game.board.number
      and result.time_left == @referee.game.board.time_left(@scanner.settled_until())
      and result.lamps.size == result.scores.size
      and every podium, lamp in result.lamps {
        is_contender = @referee.game.board.phase is :buzzed(buzz)
          and buzz.contenders.any(press => press.podium == podium)
        (lamp is :answering) == (@referee.game.board.answering() == podium)
          and (lamp is :tied) == (is_contender and lamp is not :answering)
      }
  }

  // A show that stops at zero never puts a minus sign on screen.
  claim if succeeds and @referee.game.tally.stop_at_zero { result.scores.all(score => score >= 0) }

  // The `open` cue sounds once for each opening or reopening, and at no other time.
  claim if succeeds {
    result.cues.count_of(:open)
      == @referee.log.turns[old @referee.log.entries.size..].count(turn => turn.is_opening())
  }

  if to < @now { fail :in_the_past }
  @now = to
  @timeline.add_presses(@scanner.run_until(edit @chain, to))

  already_shown = @referee.log.entries.size
  settled_until = @scanner.settled_until()
  @timeline.play_until(edit @referee, settled_until)
  display.display_at(@referee, settled_until, already_shown)
}

// The longest that a press or a command waits to be settled. It's never more than a video frame.
pub fn Studio.settle_time(self) -> Int { @scanner.settle_time() }

// All that has been settled so far, in order of time. Entries are never changed or removed.
pub fn Studio.log(self) -> [Entry] { @referee.log.entries }

// A question's record as settled so far, or none if no question has had that number.
pub fn Studio.record(self, number: Int) -> Record? {
  spec tally = @referee.game.tally

  claim (result is not none) == (1 <= number <= tally.sheets.size)
  claim if result is some(record) {
    sheet = tally.sheets[number - 1]
    record.status == sheet.status
      and record.entries == @log().filter(entry => entry.question == number)
      and record.gains.size == tally.scores.size
      and every podium, gain in record.gains {
        gain == scoring.due_gain(tally.sheets, number, podium, tally.stop_at_zero)
          and (tally.stop_at_zero or gain == scoring.face_value(sheet, podium))
      }
  }

  records.record_of(@referee.game.tally, @referee.log, number)
}
