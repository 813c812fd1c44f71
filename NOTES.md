# Notes

## Open questions
None.

## Rules that must always hold
1. If I pressed first and was allowed to, nobody beats me, wherever my podium is on the chain.
2. If two of us pressed within the timing uncertainty of each other, it's a tie.
3. If I press early, whether before the opening or a reopening, I serve the whole lockout.
4. Undoing a ruling or an appeal puts back every score, every question's gains and the remaining time exactly.
5. Every press is settled, and in the evidence log, within one video frame.
6. One press counts once, from its first contact, however the button bounces.
7. If I only lost the race, and pressed within the grace, that press costs me nothing.
8. The countdown never starts running without the `open` cue.
9. My score is the sum of my gains in all the questions' records. Both are as if every answer had been ruled as it now stands, whenever and in whatever order the appeals were heard.
10. An appeal changes no verdict on a press, no lockout and no countdown. Of other questions' gains, it changes only what later wrong answers cost, and only with `stop_at_zero` on.
11. A wrong answer costs me the question's whole penalty. With `stop_at_zero` on, it costs that or all that I'd have had just then, whichever is less, so my score is never below 0.
12. I never have more points than my correct answers that count are worth.
13. A command for a later time never stops me giving one for now.

## Other rules

### Presses
- A press between questions is logged, and brings no lockout, even if an undo then reopens the buzzers.
- Each early press starts the lockout again. No other press extends it, and opening the buzzers doesn't change it.
- Choosing a podium, passing down a tie and undoing don't start the grace again. A new win or tie has its own, which an undo drops along with it.
- A button that's held down through the opening or the end of a lockout has to be pressed again.
- A press that may have come after the buzzers opened, or before the clock ran out, counts. One that may have come inside a lockout doesn't, so that no lockout is ever short.
- Presses that are measured under 300 ns apart tie. That's from the first eligible press, and doesn't chain on through later ones.
- A podium that presses again while it's answering or tied is logged as `:already_buzzed`.
- If the buzzers open or reopen with no time left, no press counts, and time is up.

### Rulings
- A podium that answers wrong sits out the rest of the question, which ends once all have. Its lamp shows `wrong` until the next question is asked. After an appeal on the current question, just the wrong answers that count are lit.
- Scrapping a question keeps the penalties that were given in it, and its record says standing.
- An undo drops any buzz since its ruling. If the buzzers were open at the ruling, they reopen at once.
- An answer that doesn't count, because an earlier one is now correct, can still be appealed.
- An appeal during a question is refused as out of turn, whatever question it names. Any other that's refused is not open to appeal.
- An obeyed appeal is a ruling, even if it changes no score. It sounds only `appeal`, and its undo sounds nothing.
- At a reopening, the `open` cue sounds after any `wrong` cue.
- With `stop_at_zero` on, a wrong answer that costs less, or nothing, is still wrong in every other way, and the log's ask gives the whole penalty.

### Records
- A command logs each score that it changed once, and no other.
- An obeyed appeal, its undo and their scores are in the record of the question appealed. Any other entry, even a refused appeal, is in that of the question that's current just after it.
- Before the first ask, the current question is 0, which has no record.
- After 10,000 questions, a ruling, an appeal, an undo or reading a record still takes well under a frame.
