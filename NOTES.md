# Notes

## Open questions
None.

## Rules that must always hold
1. If I pressed first and was allowed to, nobody beats me, wherever my podium is on the chain.
2. If two of us pressed within the timing uncertainty of each other, it's a tie.
3. If I press early, whether before the opening or a reopening, I serve the whole lockout.
4. Undoing a ruling puts back the scores and the remaining time exactly.
5. Every press is settled, and in the evidence log, within one video frame. It needn't be on screen yet.
6. One press counts once, from its first contact, however the button bounces.
7. If I only lost the race, and pressed within the grace, that press costs me nothing.
8. The countdown never starts running without the `open` cue.
9. My score is always the sum of my gains in all the questions' records.
10. An appeal changes no verdict on a press, no lockout and no countdown. Of other questions' gains, it changes only what later wrong answers cost, and only with `stop_at_zero` on.
11. Undoing an appeal puts back every score, and every question's gains, exactly.
12. With `stop_at_zero` on, my score is never below 0.
13. With it on, a wrong answer costs me the question's penalty or all that I'd have had just then, whichever is less.
14. With it off, nothing is forgiven, and every show goes exactly as it would without the setting.
15. My score and my gains are as if every answer had been ruled as it now stands, whenever and in whatever order the appeals were heard.
16. I never have more points than my correct answers that count are worth.
17. A command for a later time never stops me giving one for now.

## Other rules
- A press between questions is logged, and brings no lockout, even if an undo then reopens the buzzers.
- A lockout runs from the early press, and opening the buzzers doesn't change it. So a press that's more than a lockout before an opening costs nothing.
- Each early press starts the lockout again. No other press extends it.
- Choosing a podium, passing down a tie and undoing don't start the grace again. A new win or tie has its own, which an undo drops along with it.
- A button that's held down through the opening or the end of a lockout has to be pressed again.
- A break in contact of up to `debounce_ms` is a bounce, and one a millisecond longer is a new press.
- A press that may have come after the buzzers opened, or before the clock ran out, counts. One that may have come inside a lockout doesn't, so that no lockout is ever short.
- Presses that are measured under 300 ns apart tie. That's from the first eligible press, and doesn't chain on through later ones.
- The host breaks a tie. The clock stops, and the host chooses which of the tied podiums answers.
- A beaten press's margin is from the first press of the win or tie, even after that podium has answered wrong.
- A podium that presses again while it's answering or tied is logged as `:already_buzzed`, and never as beaten.
- A podium that answers wrong sits out the rest of the question, which ends once all have. Its lamp shows `wrong` until the next question is asked. After an appeal on the current question, just the wrong answers that count are lit.
- If the buzzers open or reopen with no time left, no press counts, and time is up.
- Scrapping a question keeps the penalties that were given in it, and its record says standing. Striking it gives them back.
- An undo drops any buzz or question since its ruling, but never a lockout or a log entry. If the buzzers were open at the ruling, they reopen at once.
- Each obeyed ask takes the next number, from 1, and none is reused. The current question is the latest that no undo has dropped, or 0.
- A question's answers count in the order they were ruled, up to the first that's now correct, at that question's stakes. Later ones can still be appealed.
- An appeal during a question is refused as out of turn. Between questions, it's refused as not open to appeal if the question was never asked, is dropped or struck, or has no such answer.
- An obeyed appeal is a ruling, even if it changes no score. It sounds only `appeal`, and its undo sounds nothing.
- An obeyed appeal, its undo and their scores are in the record of the question appealed. Any other entry, even a refused appeal, is in that of the question that's current just after it.
- After 10,000 questions, a ruling, an appeal, an undo or reading a record still takes well under a frame, and memory has grown only in step with the show.
