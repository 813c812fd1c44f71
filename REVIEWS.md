# Reviews

## 2027-01-08, at 13e9da2: no bug found

### For the owner to decide
Each of these was seen, and follows the rules as they're written. The first matters most.

1. **With `stop_at_zero` on, the order of two appeals can pick the winner, and leave points that no answer earned.** Podium 0 is correct on question 1 (+10/-5), and wrong on question 2 (+20/-15), which is then scrapped. Podium 1 is correct on question 3 (+5/-5). The scores are 0, 5, 0.
   - Striking 2 and then 1 leaves 0, 5, 0. Striking 1 and then 2 leaves **10, 5, 0**, so podium 0 leads with both of its questions void. Its 10 points are forgiven because they went on a penalty, and then that penalty is given back.
   - Likewise, allowing podium 0 on 2 and then disallowing it on 1 leaves it 15, and the other order leaves it 30. Had the host ruled that way at the time, it would have 20.
   - NOTES.md asks whether a struck question may show a gain, but its example ends at 0. Should a penalty that's given back first cancel points that were forgiven? That would bend "an appeal changes no other question's gains" or "a strike gives the penalties back". Until then, the crew should give the appeals that add points first.
2. **An undo after time is up takes back the question before.** Podium 0 wins 10 on question 1, and question 2 runs out with no press. An undo then drops question 2, takes the 10 away and has podium 0 answering question 1 again. A host who only meant to take back an `:ask` or an `:open` gets the same. Ruling `:correct` again restores the points.
3. **A command that's given a wrong, late time can't be withdrawn.** After an `:open` at 1000 s, meant for 1 s, every command before 1000 s fails as out of order, even an undo.
4. **Blind pressing still wins two kinds of reopening,** as an earlier ticket accepted. Podium 0 wins at 2 s and is ruled wrong at 2.8 s, within the grace. Podium 1 presses at 2.75 s and 2.89 s, has no lockout, and beats an honest press at 3 s. It's the same when a scrap is undone.
5. **The seat decides at a boundary,** as an earlier ticket accepted. With cables of 500 and 4050 ns, a press 90 ns before the opening wins on podium 0, and is locked out on podium 1.

### What was tried
All of it went through a separate program that added the package with `stet add`.
- 6,000 random shows against a separate model of the rules, comparing every line of the log, every record, the cues, the refusals and the last display. None differed. They had 1 to 9 podiums, up to 40 ms a cable, presses and commands within 700 ns of each other, bounces at the debounce limit, stakes, lockouts, graces and times from 0 to huge, and runs of appeals and undos, with `stop_at_zero` on and off. Each was played both in uneven steps and in one `advance`.
- The studio's last nanosecond, extreme question numbers, a stuck button, and chains that are empty, too long or just too slow. Nothing panicked.
- 625 podiums hammering for two minutes took 0.3 s, and asking and dropping 40,000 questions took 0.6 s. A question on which all 625 tie and each is ruled wrong keeps about 40 MB, which no real show should meet.
- README.md's example and the demo print what it says.
