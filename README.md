# buzzer

A Stet package that runs a quiz on a daisy chain of podiums, and decides who really pressed first. It takes cable delays, bouncing presses and the host's commands, and returns the studio display and an evidence log. It emulates the hardware and reads no clock, so the same input always gives the same verdict.

## Using it

Add it with `stet add PATH/TO/THIS/FOLDER studio/buzzer`. All times are in nanoseconds.

```stet
import studio/buzzer { Question, Studio, microsecond, second }

fn main() {
  // Each cable's delay is from the podium before it, or from the desk.
  var studio = Studio([500, 4000, 4000])
  studio.command(:ask(Question { points: 10, penalty: 5, time: 5 * second }), 0)
  studio.command(:open, second)

  // Podium 2 presses first, though podium 0 is 8 microseconds nearer the desk.
  studio.press(2, 2 * second)
  studio.press(0, 2 * second + microsecond)

  display = studio.advance(2 * second + second / 60)
  Console.print("{display.lamps}")  // [dark, dark, answering]
  for entry in studio.log() { Console.print("{entry}") }
}
```

The log ends with:

    2.000000150 s  first: podium 2 at 2.000000075 s ±75 ns (stamp 11435)
    2.000001150 s  beaten by 1000 ns: podium 0 at 2.000001075 s ±75 ns (stamp 11525)

`stet run demo/main.stet` plays a lockout, an undo and a tie, and prints [this](demo/output.txt).

| Call | What it does |
|-|-|
| `Studio(cables, settings)` | Measures the chain. By default, `Settings` has 60 `frames_per_second`, a `debounce_ms` of 20 and a `lockout` of 250 ms. |
| `press(podium, at, bounces, hold)` | Gives a whole press. By default it has no bounces, and is held for 30 ms. |
| `contact(podium, at, is_closed)` | Gives one raw closing or opening of a button. |
| `command(command, at)` | Gives one of the host's commands. |
| `advance(to)` | Runs up to a time, and returns the `Display`: stage, countdown, lamps, scores, new sound cues and newly refused commands. |
| `log()` | Returns every settled press, command and change of score, as values that also print as lines. |
| `settle_time()` | Returns the longest wait for a verdict: about 1 ms, plus the chain's round trip. |

Give each input before you advance past its time. Each button's inputs have to be in order, and so do the host's. A call that breaks this fails, and changes nothing.

| Command | When | What it does |
|-|-|-|
| `:ask(question)` | Between questions | Starts the reading. A press is now early, and brings a lockout. |
| `:open` | During the reading | Opens the buzzers, and starts the countdown. A win or a tie stops it. |
| `:choose(podium)` | In a tie | Lets one of the tied podiums answer. |
| `:correct` | During an answer | Adds the points, and ends the question. |
| `:wrong` | During an answer | Takes the penalty. The rest of a tie answer next, and then the buzzers reopen for the others, with the time that was left. |
| `:scrap` | During a question | Ends it. |
| `:undo` | After a ruling | Goes back to just before the latest `:choose`, `:correct`, `:wrong` or `:scrap` that still stands. |

## How it decides

Each podium counts the desk's 100 ns ticks in 15 bits, which wrap every 3.3 ms, and latches the count at a button's first contact. Once a millisecond, the desk shifts every podium's register out of the chain, a bit at a time. It unwraps each stamp, and adds the delay that it measured by echo. It judges a press or a command only when nothing earlier can still be in the cable. That's wire/, and the quiz's rules are in quiz/.

A podium sends 2 bytes a scan, and needs 8 of state: 2 for its counter, 2 for its shift register and 4 for its latch and debouncer. The desk also keeps its delay, score and lockout. The log and the undo history grow with the show.

A scan has room for 625 podiums. A chain that couldn't settle a press within a frame is refused, which at 60 frames a second allows about 7 ms of cable. In bench/main.stet, an hour's show takes 0.1 s on 8 podiums, and 5 s and 14 MB on 625, where the slowest frame takes 3 ms.

## What's proved

- A press is timed to within 150 ns, whatever its delay and wherever the counter wraps, given a correct echo and a scan before the counter comes round again. So presses within 150 ns are measured as a tie, and a lead of 450 ns never is. Between those it's a tie or the true order.
- Given presses in order of time, the referee picks exactly the first eligible one and the eligible ones that tie with it. One alone gets to answer, and in a tie nobody does yet.
- After a press that's judged early, that podium isn't eligible for the whole lockout, whatever the host or anyone else does.
- Whatever follows a ruling, its undo brings back the scores, the countdown's reading and who was answering.
- Apart from undo, a command changes only the answering podium's score, and by exactly the question's points or penalty.

## What's only tested

- The echo, the shifting and the debouncing of whole presses. The shifting is compared with a row of flip-flops.
- Putting presses and commands in order for the referee. Generated races are checked against the real press times, and generated shows against a plain quiz with no cables.
- That every press is settled within `settle_time()`. That this fits in a frame is checked whenever a studio is made.
- The countdown, the lamps, the cues and the log.

Indexes and sums that the compiler doesn't prove safe are checked at run time.
