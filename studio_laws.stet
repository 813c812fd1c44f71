// The quiz's rules, in terms of when the buttons were really pressed. Each is proved of every
// Studio, whatever its cables and settings, and whatever calls have been made on it.
part of buzzer

import ./quiz/evidence { commands_in, presses_in }
import ./quiz/fairness
import ./wire/link as links

// The button closed at this time, after a rest that's too long to be a bounce.
spec fn Studio.was_pressed(self, podium: Podium, time: Int) -> Bool {
  link = @chain.all_links().get(podium) else return false
  button.must_count(link.all_edges(), link.debounce_ms).has(time)
}

// Whether the log's time for a press is within the uncertainty of a real time.
spec fn is_timed(measured: Int, real: Int) -> Bool { real < measured <= real + 150 }

spec fn is_record_of(press: Press, podium: Podium, time: Int) -> Bool {
  press.podium == podium and is_timed(press.at, time)
}

pub proof fn a_press_is_logged_once_within_the_settle_time(
  studio: Studio,
  podium: Podium,
  time: Nanos,
) {
  require studio.was_pressed(podium, time), time + studio.settle_time() <= studio.now

  claim presses_in(studio.log()).count(press => is_record_of(press, podium, time)) == 1

  link = studio.chain.all_links()[podium]
  reading = reading_of(podium, time, link.delay)
  a_scanned_press_is_counted_once(studio, podium, time)
  prove every press in presses_in(studio.log()) {
    is_record_of(press, podium, time) == (press == reading)
  } by {
    a_logged_press_was_caught(studio, press)
  }
}

pub proof fn a_logged_press_is_real_and_no_bounce(studio: Studio, press: Press) {
  require presses_in(studio.log()).has(press)

  claim studio.chain.all_links().get(press.podium) is some(link)
    and any time in button.may_count(link.all_edges(), link.debounce_ms) {
      is_timed(press.at, time)
    }

  a_logged_press_was_caught(studio, press)
  links.no_press_is_invented(studio.chain.all_links()[press.podium])
}

pub proof fn a_command_is_logged_once_within_the_settle_time(
  studio: Studio,
  index: Size,
  time: Nanos,
) {
  require studio.commands().get(index)?.at == time, time + studio.settle_time() <= studio.now

  claim commands_in(studio.log()).is_prefix_of(studio.commands())
  claim index < commands_in(studio.log()).size
}

// The log is in order of time, only eligible presses win or tie, and only the others are rejected.
pub proof fn the_log_is_fair(studio: Studio) {
  claim studio.referee.log.turns.map(turn => turn.entry) == studio.log()
  claim fairness.is_fair(studio.referee.log.turns, studio.referee.lockout, studio.referee.grace)
}

// The log's entry `race` is a win or a tie, whose first press really came at `first_time`. An
// eligible press that came before that, or up to 150 ns after, shares it or had its verdict
// already.
pub proof fn nobody_is_beaten_unfairly(
  studio: Studio,
  race: Size,
  first_time: Int,
  podium: Podium,
  time: Nanos,
) {
  require race < studio.log().size, studio.log()[race].event is :won(_) | :tied(_)
  require is_timed(studio.log()[race].at, first_time)
  require studio.was_pressed(podium, time), time <= first_time + 150
  require every press: Press {
    if is_record_of(press, podium, time) { studio.referee.log.turns[race].allows(press) }
  }

  claim any entry in studio.log()[..race + 1] {
    entry.presses().any(press => is_record_of(press, podium, time))
  }

  reading = reading_of(podium, time, studio.chain.all_links()[podium].delay)
  turn = studio.referee.log.turns[race]
  prove is_record_of(reading, podium, time) and not turn.precedes(reading)
  a_scanned_press_is_counted_once(studio, podium, time)
  prove presses_in(studio.log()).has(reading)
  prove any entry in studio.log() { entry.presses().has(reading) }
  if studio.log().find_where(entry => entry.presses().has(reading)) is some(index) {
    prove studio.referee.log.turns[index].entry.presses().has(reading) and index <= race
  }
}

pub proof fn a_lead_of_450_ns_is_never_a_tie(
  studio: Studio,
  race: Size,
  press: Press,
  time: Int,
  first_time: Int,
) {
  require race < studio.log().size, studio.log()[race].presses().has(press)
  require is_timed(studio.log()[race].at, first_time), is_timed(press.at, time)

  claim time < first_time + 450
}

// After a press that's logged as early, its podium can't win or tie until the lockout has passed.
pub proof fn a_lockout_is_served_in_full(
  studio: Studio,
  offense: Size,
  early_time: Int,
  race: Size,
  press: Press,
  time: Int,
) {
  require offense < race < studio.log().size
  require studio.log()[offense].event is :rejected(early, :early(_))
    and is_record_of(early, press.podium, early_time)
  require studio.log()[race].event is :won(_) | :tied(_), studio.log()[race].presses().has(press)
  require is_timed(press.at, time)

  claim time >= early_time + studio.referee.lockout
}

// `records` has every question's record, from the first to the last.
pub proof fn a_score_is_the_sum_of_its_gains(
  studio: Studio,
  records: List<Record>,
  podium: Podium,
) {
  spec tally = studio.referee.game.tally

  require every index, record in records { studio.record(index + 1) == record }
  require records.size == tally.sheets.size, podium < tally.scores.size

  claim tally.scores[podium] == records.sum(record => record.gains.get(podium) else 0)

  gains_add_up(tally.sheets, records, podium, tally.stop_at_zero)
}

// A record's gains follow from how the answers now stand, up to its own. Only a wrong answer that
// counts can gain anything but its face value, so no other gain depends on another question.
pub proof fn a_gain_is_as_if_ruled_at_the_time(
  studio: Studio,
  number: Int,
  record: Record,
  podium: Podium,
) {
  require studio.record(number) == record, podium < record.gains.size

  spec tally = studio.referee.game.tally
  spec sheet = tally.sheets[number - 1]

  claim record.gains[podium] == scoring.due_gain(tally.sheets, number, podium, tally.stop_at_zero)
  claim if record.status is not :standing { record.gains[podium] == 0 }
  claim record.gains[podium] == scoring.face_value(sheet, podium)
    or (tally.stop_at_zero and scoring.counts_as_wrong(sheet, podium))
}

pub proof fn nobody_has_points_that_no_answer_earned(studio: Studio, podium: Podium) {
  spec tally = studio.referee.game.tally

  require podium < tally.scores.size

  claim tally.scores[podium] <= scoring.points_won(tally.sheets, podium)

  scoring.a_score_is_at_most_the_points_won(tally.sheets, podium, tally.stop_at_zero)
}

// The rest of this file is steps toward those laws.

spec fn reading_of(podium: Podium, time: Nanos, delay: Int) -> Press {
  claim result.is_reading_of(time, delay) and is_record_of(result, podium, time)

  ticks = timing.ticks_at(time, delay)
  Press {
    podium,
    at: ticks * 100 + delay.floor_div(50) * 50 + 150,
    stamp: u16(ticks.floor_mod(32_768)),
  }
}

proof fn a_scanned_press_is_counted_once(studio: Studio, podium: Podium, time: Nanos) {
  require studio.was_pressed(podium, time), time < studio.scanner.settled_until() + 300

  spec link = studio.chain.all_links()[podium]

  claim link.pressed_at.has(time)
  claim scanning.real_count(reading_of(podium, time, link.delay), studio.chain) == 1

  links.no_press_is_missed(
    link,
    studio.scanner.settled_until() + 300 + millisecond + link.delay,
    time,
  )
}

proof fn a_logged_press_was_caught(studio: Studio, press: Press) {
  require presses_in(studio.log()).has(press)

  claim studio.chain.all_links().get(press.podium) is some(link)
    and any time in link.pressed_at { press.is_reading_of(time, link.delay) }
}

proof fn gains_add_up(asked: [sheets.Sheet], found: [Record], podium: Podium, stop_at_zero: Bool) {
  require found.size == asked.size
  require every index, record in found {
    record.gains.get(podium) is some(gain)
      and gain == scoring.due_gain(asked, index + 1, podium, stop_at_zero)
  }

  claim scoring.due_score(asked, podium, stop_at_zero)
    == found.sum(record => record.gains.get(podium) else 0)

  last = asked.size - 1
  if last >= 0 {
    gains_add_up(asked[..last], found[..last], podium, stop_at_zero)
  }
}
