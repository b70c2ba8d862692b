# Reviews

## 2027-01-08, at 262f483
**No bug found.**

### For the owner to decide
Each of these was seen. "The row" is an open town with A to F in a row, 10 people each, and limits of 20 to 30.

1. **One proposal can block a true figure.** In the row, Bo submits ABC and DEF. Correcting A to 11 is refused, and the commissioner is told to make a copy, where everyone starts again. It's still refused once Bo is disabled, when his proposal isn't counted and he can't sign in to withdraw it. Anyone who joins can block a figure in this way, and the refusal doesn't say whose proposal it is. NOTES.md has this as its open question. Should a disabled account's proposal stand in the way? Should any?
2. **A correction can leave no valid plan, and the commissioner isn't warned.** In the row, correct B to 25. A only borders B, and has 10 people alone or 35 with B. The figure is saved with no remark, and a resident's empty draft says "Can't be finished". The ticket allows this, but setup warns when it finds no plan. Should the correction form warn too?
3. **One address can count twice if its domain has two spellings.** ann@münchen.example and ann@xn--mnchen-3ya.example each joined, submitted and were counted, although the server handed both codes to the relay for the very same address. ann@ｅxample.com and ann@eｘample.com, each with a full-width letter, also counted beside ann@example.com. Those two need a relay that takes such addresses, and I couldn't try whether a real one delivers them. README.md only admits to "two different addresses". Is disabling by hand enough here too?
4. **A first pasted row can be dropped without a word.** Pasting `A,10 (population est.)` and `B,20` reads only B, since the first row is taken for a heading, as NOTES.md says. On any later row, that cell is refused. Should a cell that starts with a number be a heading?

Only looks: a name of 40 wide letters with no space makes the drawing screen scroll sideways, and on a 1280-pixel window it pushes "Correct population" out of the table's view.

### What I tried
- **The built server, with 200 neighborhoods and 2,999 residents who each submitted twice.** Each counted once, and 300 random pairs matched a separate count. The tallies took 0.3 s, and were the same after a correction, which took 20 ms. The data survived restarts.
- **Bad callers:** corrections from a visitor and a resident, figures and places out of range, malformed and oversized plans, and inviting or withdrawing an account that's in use. All were refused. Of 20 corrections to one neighborhood at once, one was saved.
- **The page in Chromium, against the built server.** After 196 random drafts and corrections in small towns, with up to 500 million people in a neighborhood, the outlook and the districts' totals matched trying every plan. So did which corrections were accepted. In a town of 200, no step took over 0.2 s, with corrections arriving meanwhile.
- **Corrections that meet something else:** a lost reply, an outage, a restart, a reload with the form half filled in, a close, a submission on its way, an unsaved Undo, and "Back to where it worked". Also a deadline that passes with screens open, and one in the year 9999.
- **Odd text:** figures such as `6,620`, `12.0` and `１２`, names that are long, right to left or like a formula, on a phone and in the download, and pasted rows with stray quotes, tabs and line ends.
