# buzzer

This Stet package runs a quiz on a daisy chain of podiums, and decides who really pressed first, whatever the delays along the cable. You give it the cable delays, the bouncing button presses and the host's commands. It returns the studio display, and an evidence log that the crew can defend on air. It emulates the hardware and reads no clock, so the same input always gives the same verdict.

## One question, from the ask to the score

Add the package with `stet add PATH/TO/THIS/FOLDER studio/buzzer`. All times are in nanoseconds.

```stet
import studio/buzzer { Question, Studio, microsecond, second }

fn main() {
  // There are three podiums. Each cable's delay is from the podium before it, or from the desk.
  var studio = Studio([500, 4000, 4000])
  studio.command(:ask(Question { points: 10, penalty: 5, time: 5 * second }), 0)
  studio.command(:open, second)

  // Podium 2 presses first, though podium 0 is 8 microseconds nearer the desk.
  studio.press(2, 2 * second)
  studio.press(0, 2 * second + microsecond)
  buzzed = studio.advance(2 * second + second / 60)
  Console.print("lamps: {buzzed.lamps}")

  // The host accepts its answer.
  studio.command(:correct, 3 * second)
  ruled = studio.advance(3 * second + second / 60)
  Console.print("scores: {ruled.scores}")

  for entry in studio.log() { Console.print("{entry}") }
}
```

That program is example/main.stet, and it prints:

```text
lamps: [dark, dark, answering]
scores: [0, 0, 10]
0.000000000 s  podium 0 is 500 ns down the chain
0.000000000 s  podium 1 is 4500 ns down the chain
0.000000000 s  podium 2 is 8500 ns down the chain
0.000000000 s  host: ask question 1 for +10/-5, with 5.000000000 s left
1.000000000 s  host: open, with 5.000000000 s left
2.000000150 s  first: podium 2 at 2.000000075 s ±75 ns (stamp 11435)
2.000001150 s  beaten by 1000 ns: podium 0 at 2.000001075 s ±75 ns (stamp 11525)
3.000000000 s  host: correct, with 3.999999850 s left
3.000000000 s  podium 2 now has 10
```

`stet run demo/main.stet` plays a lockout, an undo, a tie and an appeal, and prints [this](demo/output.txt).

## Running a show

### Calls

| Call | What it does |
|-|-|
| `Studio(cables, settings)` | Measures the chain. By default, `Settings` has 60 `frames_per_second`, a `debounce_ms` of 20, a `lockout` of 250 ms, a `grace` of 1 s and `stop_at_zero` off. They're fixed for the whole show. |
| `press(podium, at, bounces, hold)` | Gives a whole press. By default it has no bounces, and is held for 30 ms. |
| `contact(podium, at, is_closed)` | Gives one raw closing or opening of a button. |
| `command(command, at)` | Gives one of the host's commands. |
| `advance(to)` | Runs up to a time, and returns the `Display`: question number, stage, countdown, lamps, scores, new sound cues and newly refused commands. |
| `log()` | Returns every settled press, command and change of score, with its question's number. |
| `record(number)` | Returns a question's `status` (standing, struck or dropped), the `gains` that it now adds to each score, and its `entries` from the log. It returns none if no question has had that number. |
| `settle_time()` | Returns the longest wait for a verdict, which is never more than a video frame. |

Give each input before you advance past its time, and give each button's inputs in order. A call that breaks this fails, and changes nothing. Commands can be given in any order. They're judged in order of time, and those with the same time in the order given.

### Commands

| Command | When | What it does |
|-|-|-|
| `:ask(question)` | Between questions | Takes the next number, from 1, and starts the reading. |
| `:open` | During the reading | Opens the buzzers, and starts the countdown. A win or a tie stops it. |
| `:choose(podium)` | In a tie | Lets one of the tied podiums answer. |
| `:correct` | During an answer | Adds the points, and ends the question. |
| `:wrong` | During an answer | Takes the penalty. The rest of a tie answer next, and then the buzzers reopen for the others, with the time that was left. |
| `:scrap` | During a question | Ends it. |
| `:allow(number, podium)` | Between questions | Changes the podium's wrong answer on that question to correct. |
| `:disallow(number, podium)` | Between questions | Changes its correct answer to wrong. |
| `:strike(number)` | Between questions | Voids the question, which gives back its penalties too. |
| `:undo` | After a ruling | Goes back to just before the latest ruling that still stands, and drops any question asked since. |

Every command but `:ask`, `:open` and `:undo` is a ruling. So **an undo that's meant for an ask or an opening takes back the ruling before it too.** If that was the last question's `:correct`, its winner loses the points and is answering again, until the host repeats the ruling.

### Early presses

An early press locks its podium out for the `lockout`, counted from that press. Any press during the reading is early. So is an onlooker's press during an answer or a tie, once the `grace` has passed since that race's first press. Any sooner, it has only lost the race. A podium that's answering, tied or already wrong isn't an onlooker.

### Scores and appeals

A wrong answer costs its question's whole penalty. With `stop_at_zero` on, it costs no more than the podium has, and the rest is never taken out of later points.

`:allow`, `:disallow` and `:strike` are the appeals. A question's answers count in the order they were ruled, up to the first that's now correct. After an appeal, the scores and gains are as if the answers had been ruled that way at the time. With `stop_at_zero` on, that can change what later wrong answers cost.

## Limits that a show has to know

- **There's doubt at a boundary.** A press is only timed to within 150 ns. If it's less than that before an opening or after the deadline, its seat can decide whether it counts. A press up to 300 ns after its lockout can still be rejected.
- **A tie has a width.** Presses up to 150 ns apart always tie. A real lead of 151 to 399 ns may win or tie, depending on the seats.
- **The display lags by up to `settle_time()`.** That's about 1 ms, plus 1.6 µs for each podium, plus the chain's round trip, so 625 podiums take at least 2 ms. If you advance once a frame, a press late in one frame first shows at the end of the next.
- **A chain has at most 625 podiums.** One that couldn't settle a press within a frame is refused, which at 60 frames a second allows about 7 ms of cable.
- **A command can't be withdrawn.** One with a mistyped time is obeyed or refused when that time comes.
- **Some reopenings have no early press.** Blind pressing brings no lockout before a wrong answer that's ruled within the grace, or before a scrap is undone.
- **A lockout doesn't stop blind pressing.** It shuts out someone who keeps pressing faster than the lockout, but someone who taps just slower has served each one by the next tap. This is how many of 1,000 openings they win against an honest 200 ms reaction:

  | Lockout | A tap every | Openings won |
  |-|-|-|
  | 250 ms | 260 ms | 770 |
  | 500 ms | 510 ms | 393 |
  | 1 s | 1.01 s | 198 |

## What's proved

These hold whatever the cables, the settings and the input.

- **The earliest eligible press wins.** It's never beaten by one that really came after it, or up to 150 ns before it, and never ties with one that's 450 ns or more behind. A lone winner gets to answer, and in a tie nobody does yet.
- **Only eligible presses win or tie, and only the others are rejected.** A press is eligible if, by its measured time, the buzzers are open with time left, and its podium isn't locked out or already wrong. A rejection's reason is true, and its margin is from the press that stopped the clock.
- **A lockout is served in full,** whatever anyone does. Just the early presses bring one, and losing a race within the grace costs nothing.
- **Every press and command is logged exactly once, within `settle_time()`.** A press is timed to within 150 ns of its first contact. The log is in order of time, and no entry is ever changed or removed. A record has all the entries with its number, in order.
- **No bounce is logged, and no press is made up.** A contact never counts after a break of up to `debounce_ms`, and always does after one that's a millisecond longer.
- **Scores and gains are as if each answer had been ruled as it now stands,** whenever and in whatever order the appeals were heard. A score is the sum of its gains, and a struck or dropped question gains nothing.
- **Appeals and undos aside, only the answering podium's score changes,** by the points or the cost above. Nobody has more than their correct answers that count are worth, and with `stop_at_zero` on, nobody has less than 0.
- **A podium that answers wrong stays marked wrong** until the next ask, an undo or an appeal on that question. After such an appeal, just the wrong answers that count are marked.
- **An undo is exact.** It brings back the scores, the earlier questions' status, stakes and gains, the countdown's reading, and who was answering, tied or wrong.
- **An appeal changes only its own question's answers or status.** It changes no verdict on a press, lockout, countdown or stage. With `stop_at_zero` on, it moves a score no further than with it off, and never the other way.
- **Each command but `:undo` is obeyed at just the stage that the table gives.** An appeal also needs a standing question, and any answer that it names. No number is reused, and the current question is the latest that isn't dropped.
- **The countdown runs only while the buzzers are open.** It starts with the question's whole time, and only an undo makes it jump. The `open` cue sounds once for each obeyed `:open` or other command that sets it running, and at no other time.
- **The display has the settled scores, question number and countdown.** Its `answering` and `tied` lamps are lit for just those podiums.
- **Good input is accepted.** That covers any command that isn't in the past, and any press on a real podium that's also in order and ends within the studio's 73 years. It covers a chain of 1 to 625 podiums if a frame has room for its round trip and 2.1 ms more. Commands are judged in the order above, and a call that fails changes nothing.

The proofs are about the emulated chain, which has one clock and no line noise. Those of what a command does are about the referee, which is the part of the studio that every press and command goes through. They cover calls that return: indexes and sums that the compiler doesn't prove safe are checked at run time. Your own `stet prove` repeats some of them, which can take 45 s on four cores the first time.

## What's only tested

- After a wrong answer, the rest of a tie answer, the buzzers reopen or the question ends.
- A question's answers are kept in the order they were ruled, and each entry has the right question's number.
- An undo is refused when no ruling stands.
- The display has the right stage, other lamps, other cues, order of cues and refused commands.
- A rejected press is given the right reason when several are true.
- The log has the right delays, scores, time left, refusals and wording.
- A long show stays quick, and the figures for blind pressing and `settle_time()` are as above.

tests/shows/ compares generated shows with a plain quiz that has no scans or debouncers, on every display, every entry of the log and every record.

## How it works

Each podium counts the desk's 100 ns ticks in 15 bits, which wrap every 3.3 ms, and latches the count at a button's first contact. That takes 8 bytes of state. Once a millisecond, the desk shifts 2 bytes from every podium out of the chain. It unwraps each stamp, and adds the delay that it measured by echo. It judges a press or a command only when nothing earlier can still be in the cable.

| Where | What's there |
|-|-|
| buzzer.stet | All that a caller can use. |
| wire/ | The podiums, the chain and the timing of a press. |
| quiz/ | The rules. The referee judges presses, the game carries out commands, and the tally scores answers. |
| studio_laws.stet, referee_laws.stet | The main claims. They go by quiz/fairness.stet and quiz/scoring.stet, which only proofs use. |

In bench/main.stet, an hour's show takes 0.1 s on 8 podiums and 4 s on 625, where the slowest frame takes 3 ms. Memory grows in step with the show, to about 60 MB for 10,000 questions on 625 podiums. A frame with a ruling or an undo then takes about 0.03 ms. With `stop_at_zero` on, an appeal or a `record` adds the show up again, which takes 0.1 to 0.2 ms in test/long_show.stet.
