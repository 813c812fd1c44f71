# buzzer

A Stet package that runs a quiz on a daisy chain of podiums, and decides who really pressed first. It takes cable delays, bouncing presses and the host's commands, and returns the studio display and an evidence log. It emulates the hardware and reads no clock, so the same input always gives the same verdict.

## Using it

Add it with `stet add PATH/TO/THIS/FOLDER studio/buzzer`. All times are in nanoseconds.

```stet
import studio/buzzer { Question, Studio, microsecond, second }

fn main() {
  // Each cable's delay is from the podium before it, or from the desk.
  var studio = Studio([500, 4000, 4000])
  studio.command(:ask(Question { points: 10, penalty: 5, time: 5 * second }), 0)
  studio.command(:open, second)

  // Podium 2 presses first, though podium 0 is 8 microseconds nearer the desk.
  studio.press(2, 2 * second)
  studio.press(0, 2 * second + microsecond)

  display = studio.advance(2 * second + second / 60)
  Console.print("{display.lamps}")  // [dark, dark, answering]
  for entry in studio.log() { Console.print("{entry}") }
}
```

The log ends with:

    2.000000150 s  first: podium 2 at 2.000000075 s ±75 ns (stamp 11435)
    2.000001150 s  beaten by 1000 ns: podium 0 at 2.000001075 s ±75 ns (stamp 11525)

`stet run demo/main.stet` plays a lockout, an undo, a tie and an appeal, and prints [this](demo/output.txt).

| Call | What it does |
|-|-|
| `Studio(cables, settings)` | Measures the chain. By default, `Settings` has 60 `frames_per_second`, a `debounce_ms` of 20, a `lockout` of 250 ms, a `grace` of 1 s and `stop_at_zero` off. They're fixed for the whole show. |
| `press(podium, at, bounces, hold)` | Gives a whole press. By default it has no bounces, and is held for 30 ms. |
| `contact(podium, at, is_closed)` | Gives one raw closing or opening of a button. |
| `command(command, at)` | Gives one of the host's commands. |
| `advance(to)` | Runs up to a time, and returns the `Display`: question number, stage, countdown, lamps, scores, new sound cues and newly refused commands. |
| `log()` | Returns every settled press, command and change of score, as values that also print as lines. Each has the number of the `question` that it belongs to. |
| `record(number)` | Returns a question's `Record` as settled so far, or none if no question has had that number. It has a `status` (standing, struck or dropped), the `gains` that it now adds to each score, and its `entries` from the log. |
| `settle_time()` | Returns the longest wait for a verdict: about 1 ms, plus 1.6 µs for each podium, plus the chain's round trip. On 625 podiums with no cable delay, that's 2 ms. |

Give each input before you advance past its time. Each button's inputs have to be in order. A call that breaks this fails, and changes nothing.

The host's commands can be given in any order. They're judged in order of time, and those with the same time in the order given. A command can't be withdrawn, so one with a mistyped time is obeyed or refused when that time comes.

Within one frame, a press is settled and in the log, but may not be on screen yet. A display is up to `settle_time()` behind. So if you advance once a frame, a press late in one frame first shows at the end of the next.

| Command | When | What it does |
|-|-|-|
| `:ask(question)` | Between questions | Takes the next number, from 1, and starts the reading. A press is now early, and brings a lockout. |
| `:open` | During the reading | Opens the buzzers, and starts the countdown. A win or a tie stops it. |
| `:choose(podium)` | In a tie | Lets one of the tied podiums answer. |
| `:correct` | During an answer | Adds the points, and ends the question. |
| `:wrong` | During an answer | Takes the penalty. The rest of a tie answer next, and then the buzzers reopen for the others, with the time that was left. |
| `:scrap` | During a question | Ends it. |
| `:allow(number, podium)` | Between questions | Changes the podium's wrong answer on that question to correct. |
| `:disallow(number, podium)` | Between questions | Changes its correct answer to wrong. |
| `:strike(number)` | Between questions | Voids the question, which gives back its penalties too. |
| `:undo` | After a ruling | Goes back to just before the latest `:choose`, `:correct`, `:wrong`, `:scrap` or appeal that still stands, and drops any question asked since. |

`:allow`, `:disallow` and `:strike` are the appeals. A question's answers count in the order they were ruled, up to the first that's now correct, so allowing one also cancels those after it. An appeal is refused as not open to appeal if its question was never asked, is dropped or struck, or has no such answer. An obeyed one sounds the `appeal` cue, and never reopens the buzzers.

With `stop_at_zero` on, a score stops at 0. A wrong answer that would take it lower takes only what the podium has. The rest is forgiven, and is never taken out of later points. A wrong answer that costs less, or nothing, is still wrong in every other way. The log's ask still gives the whole penalty, and a score is logged only if it changed.

After an appeal, the scores and every record's gains are what they'd be if each answer that now counts had been ruled that way at the time, and no other had been given. So it doesn't matter when the appeals are heard, or in what order, and a struck or dropped question gains nothing. Old log entries stay as they are, and the appeal logs each score that it changed once, in the appealed question's record.

With `stop_at_zero` on, an appeal can therefore raise or lower what wrong answers on later questions cost. For example, a podium wins 10 on question 1, loses 4 on question 2 and wins 5 on question 3. Striking question 1 leaves it nothing to lose on question 2, so its gains become 0, 0 and 5.

A press during an answer or a tie is early too, if it's measured `grace` or more after the first press of that win or tie. Any sooner, it has only lost the race, and costs nothing. A podium that's answering, waiting in the tie or already wrong is never early in this way.

A lockout runs from the early press. A wrong answer that's ruled within the grace comes before any press can be early.

**A lockout doesn't stop blind pressing.** It shuts out someone who keeps pressing faster than the lockout. But someone who taps just slower has served each one by the next tap, and wins whenever that tap falls between the opening and an honest press. A longer lockout only makes that rarer. Against an honest 200 ms reaction, of 1,000 openings:

| Lockout | A tap every | Openings won |
|-|-|-|
| 250 ms | 260 ms | 770 |
| 500 ms | 510 ms | 393 |
| 1 s | 1.01 s | 198 |

The `open` cue sounds at `:open`. It also sounds once, after any `wrong` cue, whenever a wrong answer or an undo leaves the buzzers open with time left.

## How it decides

Each podium counts the desk's 100 ns ticks in 15 bits, which wrap every 3.3 ms, and latches the count at a button's first contact. Once a millisecond, the desk shifts every podium's register out of the chain, a bit at a time. It unwraps each stamp, and adds the delay that it measured by echo. It judges a press or a command only when nothing earlier can still be in the cable. That's wire/, and the quiz's rules are in quiz/.

That clock has two limits:

- **The doubt at a boundary.** A press is only timed to within 150 ns. If it's less than that before an opening or after the deadline, its seat can decide whether it counts. A press up to 300 ns after its lockout can still be rejected.
- **The width of a tie.** Presses up to 150 ns apart always tie. A real lead of 151 to 399 ns may win or tie, depending on the seats.

A podium sends 2 bytes a scan, and needs 8 of state: 2 for its counter, 2 for its shift register and 4 for its latch and debouncer. The desk also keeps its delay, score and lockout. The log, the records and the undo history grow in step with the show.

A scan has room for 625 podiums. A chain that couldn't settle a press within a frame is refused, which at 60 frames a second allows about 7 ms of cable. In bench/main.stet, an hour's show takes 0.1 s on 8 podiums, and 4 s and 18 MB on 625, where the slowest frame takes 3 ms. In test/long_show.stet, 10,000 questions on 625 podiums take about 60 MB, and a frame with a ruling, an appeal or an undo then takes about 0.03 ms. With `stop_at_zero` on, an appeal or a `record` adds up the show's answers again, which takes about 0.1 ms for 10,000 questions, or 0.2 ms if each has eight answers.

## What's proved

These hold for every studio, whatever its cables and settings, and however it's given input and advanced. Their times are the real ones that you gave it. They're in studio_laws.stet, and on `Studio` in buzzer.stet.

- **The earliest press wins.** An eligible press is never beaten by one that came after it, or up to 150 ns before it. A press that's 450 ns or more behind the first never ties with it.
- **Only eligible presses win or tie, and only the others are rejected.** A press is eligible if the buzzers are open with time left, and its podium isn't locked out and hasn't answered wrong. That goes by its measured time, and NOTES.md says who gets the doubt at a boundary.
- **A rejection's reason is true.** No podium is logged as beaten while it's answering or tied.
- **A lockout is served in full.** A press is early just when it's measured during the reading, or during an answer or a tie once the grace is over, as above. That podium can't win or tie for the whole `lockout` that you set, whatever the host or anyone else does.
- **Every press is in the log exactly once,** timed to within 150 ns of its first contact. It's there when the studio has advanced `settle_time()` past it, which is never more than a frame. So is every command.
- **No bounce is logged, and no press is made up.** A contact never counts after a break of up to your `debounce_ms`, and always does after one that's a millisecond longer.
- **Scores and gains are as if each answer had been ruled as it now stands,** whenever and in whatever order the appeals were heard. Each answer, up to its question's first that's correct, gains the points or loses the penalty. With `stop_at_zero` on, a question takes no more than the podium had from those before it, and with it off, nothing is forgiven. A struck or dropped question gains nothing. That the answers are kept in the order they were ruled is only tested.
- **Nobody has more points than their correct answers that count are worth.**
- **A score is the sum of its gains** in all the questions' records.
- **With `stop_at_zero` on, no score is ever below 0,** on the display or after any command.
- A record's entries are all those of the log that have its number, in order.
- The current question is the latest that isn't dropped.
- The log is in order of time, and no entry is ever changed or removed.
- The display has the settled scores, question number and countdown. Its `answering` and `tied` lamps are lit for just the podiums that are answering or tied.
- **The countdown never starts without the `open` cue.** It sounds once for each obeyed `:open`, once for any other command that sets the countdown running, and at no other time.
- A chain of 1 to 625 podiums is accepted if a frame has room for its round trip, and 2.1 ms more.
- **A command is accepted just if it isn't in the past,** whatever other commands have been given. Commands are judged in order of time, and those with the same time in the order given.
- A press or a contact on a real podium is accepted if it's in order, isn't in the past and ends within the studio's 73 years. A call that fails changes nothing.

These are proved of the referee, which is the part of the studio that judges each press and command. They're in referee_laws.stet and quiz/.

- **An undo is exact.** Whatever follows a ruling or an appeal, its undo brings back the scores, every question's status and gains, the countdown's reading, the question's stakes, and who was answering, tied or already wrong. Each question asked since is dropped.
- **An appeal changes only its own question's answers.** It overturns the one that it names, or strikes the question. It changes no verdict on a press, no lockout, no countdown and no stage. Of other questions' gains, it changes only what later wrong answers cost, and only with `stop_at_zero` on. After an appeal on the current question, a podium is marked wrong just if its wrong answer still counts.
- With `stop_at_zero` on, an appeal gives or takes no more than it would with it off, and never moves a score the other way.
- Each obeyed ask takes the next number, and none is reused.
- **Losing the race costs nothing.** A press that's beaten within the grace changes no lockout, score or turn.
- A lone winner gets to answer, and in a tie nobody does yet.
- The grace and a beaten press's margin are measured from the press that stopped the clock, even once that podium has answered wrong.
- Everyone starts with no score and no lockout, and only an early press brings a lockout.

These are proved of the referee too, for every command but `:undo`:

- Appeals aside, only `:correct` and `:wrong` change a score: the answering podium's, by exactly the question's points or penalty. **With `stop_at_zero` on, `:wrong` costs the penalty or all that the podium has,** whichever is less.
- A podium that answers wrong stays marked wrong until the next question is asked, or this one is appealed.
- Each command is obeyed at just the stage that the table gives, and an appeal just if it's also open to appeal.
- The countdown starts with the question's whole time, runs only while the buzzers are open, and never jumps.

The proofs are about the emulated chain, which has one clock and no line noise. They cover calls that return: indexes and sums that the compiler doesn't prove safe are checked at run time. Your own `stet prove` repeats the proofs that the package's inner calls require, which can take 45 s on four cores the first time.

## What's only tested

- What follows a wrong answer: the rest of a tie, reopened buzzers or the end of the question.
- That a question's answers are kept as they were ruled, in order, and which question each entry belongs to.
- That a long show stays quick, and the figures above for blind pressing and `settle_time()`.
- That an undo is refused when no ruling stands.
- The rest of the display: its stage, other lamps, other cues, the order of its cues, and refused commands.
- Which reason a rejected press is given, when several are true.
- What the log says of delays, scores, the time left, whether a command was obeyed and why it wasn't, and all of its wording.

tests/shows/ compares generated shows with a plain quiz that has no scans or debouncers, on every display, every entry of the log and every record. The shows have 1 to 17 podiums, bounces, appeals, times to the nanosecond, and varied stakes and settings. It also gives their commands out of order, and plays appealed shows again with just the answers that count.
