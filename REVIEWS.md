# Reviews

## 2027-01-08, at 13e9da2: no bug found

### For the owner to decide
Each of these was seen, and follows the rules as they're written. The first matters most.

1. **With `stop_at_zero` on, the order of two appeals can pick the winner, and leave points that no answer earned.** Podium 0 is correct on question 1 (+10/-5), and wrong on question 2 (+20/-15), which is then scrapped. Podium 1 is correct on question 3 (+5/-5). The scores are 0, 5, 0.
   - Striking 2 and then 1 leaves 0, 5, 0. Striking 1 and then 2 leaves **10, 5, 0**, so podium 0 leads with both of its questions void. Its 10 points are forgiven because they went on a penalty, and then that penalty is given back.
   - Likewise, allowing podium 0 on 2 and then disallowing it on 1 leaves it 15, and the other order leaves it 30. Had the host ruled that way at the time, it would have 20.
   - NOTES.md asks whether a struck question may show a gain, but its example ends at 0. Should a penalty that's given back first cancel points that were forgiven? That would bend "an appeal changes no other question's gains" or "a strike gives the penalties back". Until then, the crew should give the appeals that add points first.
2. **An undo after time is up takes back the question before.** Podium 0 wins 10 on question 1, and question 2 runs out with no press. An undo then drops question 2, takes the 10 away and has podium 0 answering question 1 again. A host who only meant to take back an `:ask` or an `:open` gets the same. Ruling `:correct` again restores the points.
3. **A command that's given a wrong, late time can't be withdrawn.** After an `:open` at 1000 s, meant for 1 s, every command before 1000 s fails as out of order, even an undo.
4. **Blind pressing still wins two kinds of reopening,** as an earlier ticket accepted. Podium 0 wins at 2 s and is ruled wrong at 2.8 s, within the grace. Podium 1 presses at 2.75 s and 2.89 s, has no lockout, and beats an honest press at 3 s. It's the same when a scrap is undone.
5. **The seat decides at a boundary,** as an earlier ticket accepted. With cables of 500 and 4050 ns, a press 90 ns before the opening wins on podium 0, and is locked out on podium 1.

### What was tried
All of it went through a separate program that added the package with `stet add`.
- 6,000 random shows against a separate model of the rules, comparing every line of the log, every record, the cues, the refusals and the last display. None differed. They had 1 to 9 podiums, up to 40 ms a cable, presses and commands within 700 ns of each other, bounces at the debounce limit, stakes, lockouts, graces and times from 0 to huge, and runs of appeals and undos, with `stop_at_zero` on and off. Each was played both in uneven steps and in one `advance`.
- The studio's last nanosecond, extreme question numbers, a stuck button, and chains that are empty, too long or just too slow. Nothing panicked.
- 625 podiums hammering for two minutes took 0.3 s, and asking and dropping 40,000 questions took 0.6 s. A question on which all 625 tie and each is ruled wrong keeps about 40 MB, which no real show should meet.
- README.md's example and the demo print what it says.

## 2027-01-08, at ef5ab35: no bug found
This review looked where the one above didn't, and that one's five points still stand.

### For the owner to decide
The first two were seen, and follow the rules as they're written.

1. **A 500 ms lockout doesn't stop blind pressing, though README.md suggests that it does.** Its figures are right for seven presses a second. But a player who presses a little slower than the lockout is never locked out at the next press. Against an honest 200 ms reaction, of 1,000 evenly spread openings:

   | `lockout` | A blind press every | Openings won |
   |-|-|-|
   | 250 ms | 143 ms | 398 |
   | 250 ms | 260 ms | **769** |
   | 500 ms | 143 ms | 0 |
   | 500 ms | 510 ms | **392** |
   | 1 s | 1.01 s | 198 |

   So at the default, tapping just under four times a second wins three openings in four. Should a lockout last until some time after the opening? If not, README.md should give these figures too, since a show would choose its lockout by them.
2. **With `stop_at_zero` on, a single late strike can take points that were won afterward, and pick the winner.** Podium 0 is correct on question 1 (+10/-5), wrong on question 2 (+20/-15), which is then scrapped, and correct on question 3 (+10/-5). Podium 1 is correct on question 4 (+5/-5).
   - Striking question 1 before question 3 is asked ends the show at **10, 5**. Striking it after question 4 ends it at **0, 5**.
   - Had question 1 never counted, podium 0 would have 10, with question 2's whole penalty forgiven. After the late strike, question 3's points have in effect paid that penalty, which the ticket meant to prevent.
   - NOTES.md asks which score an appeal's penalty comes out of, but not this about the points that it takes back. It's best decided with point 1 of the review above.
3. **Two figures in README.md are low.** `settle_time()` is said to be about 1 ms plus the round trip, but on 625 podiums with no cable delay it's 2 ms. A caller's first `stet prove` is said to take a few seconds, and took 32 s on four cores.

### What was tried
All of it went through a separate program that added the package with `stet add`.
- 1,500 random shows of 1 to 8 podiums, with ties, appeals and undos, and no press at a boundary. Each was played with no cable delay, and then with cables of up to 0.9 ms, with the seats reversed, starting 57 years in, and fed live a frame at a time with bounces, at 24 to 60 frames a second and varied debounce settings. Every verdict, ruling and score was the same.
- On each of their 3.9 million displays, the scores were those that the log gave. In 1.8 million trial presses on a copy of the studio, a press won just if its lamp was `ready`, unless the lamp was about to change. Undoing every ruling always left no score, gain or strike.
- An hour on 625 podiums, changing one thing at a time: all tied, spread over 3 s, the longest debounce, 7 ms and 490 ms of cable, all input given in advance, and the log and a record read on every frame. The slowest hour took 18 s, and no frame took over 11 ms. A day on 8 podiums, a tie of 625 ruled wrong and undone, and a button that chatters at 50 kHz were quick too.
- By hand: `:wrong` twice in a tie, an undo that drops a fair win or a question that's being answered, appeals on a scrapped question and on a cancelled answer, and buttons held through an ask or an opening. All went as NOTES.md and README.md say.
- A caller's `stet run`, `test`, `prove` and `release`, and the messages for a bad chain, podium or time. Built for JavaScript, README.md's race comes out the same to the nanosecond, even 54 years in.
