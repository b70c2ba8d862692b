# Reviews

## 2027-01-08, a second review, at 21e331b
**No bug found.** This one looked where the review below didn't, and that one's four questions are still open.

### For the owner to decide
Each of these was seen in Chromium, against the built server. "The row" is A to F in a row, with 10 people each.

1. **An exercise can be opened while its form shows other limits.** Set up the row with limits of 20 to 30. Type 40 under "Largest", skip "Save limits", and press "Open to residents" and "Open it". It opens with 20 to 30, which are then fixed, and it can't be deleted. The heading has the saved limits, but the question doesn't give them, or mention the unsaved figure. Should it?
2. **A border that's typed in full can be left out, or go to another neighborhood.** In "Add a neighborhood", type a neighbor's whole name under "Borders", and press "Add" without choosing from the list. It says "Added", and saves no border. And if Ward 10 was entered before Ward 1, typing `Ward 1` and Enter picks Ward 10, which heads the list. So does `Mill` after Upper Mill. Both show on the screen, but a border that goes unnoticed is fixed once the map opens. Should an exact name come first, and a name that's left in the box stop the form?
3. **A tie between groups goes to the neighborhoods that were entered first, and the screen doesn't say so.** In the row with limits of 10 to 30, Ann submits AB, CD and EF, and Bo submits A, BC, DE and F. At 50%, the groups and the map show Ann's three pairs and neither of Bo's, though all five have 1 of 2. NOTES.md has no rule for a tie. Should the groups say when another grouping is as well supported?

Only looks: two neighborhoods that are dragged past the same corner of the map land on the very same spot.

### What I tried
- **Setup:** two commissioners on the same limits or neighborhood, a rename under an open form, a change while "Open this exercise?" is asked, and clicking the map at five window sizes. Also 35 odd pastes, figures in a German browser, and deadlines in three time zones, on the nights when the clocks change, and half typed.
- **Accounts:** 20 or so spellings of an address, joining at an invited one, a commissioner inviting or withdrawing an invited admin, and a disabled account's links. Also two admins who disable each other at once, and restarts with ADMIN_EMAIL set to a resident's or a disabled account's. Nobody gained a role.
- **A shared browser:** signing out in another tab or offline, Back afterward, and unsaved steps when someone else signs in. Nothing of Ann's was saved as Bo's, or shown to him. Being demoted or disabled cleared an open screen, and her saving a draft sent nothing to his.
- **Mail, through a relay on this machine** that refused, deferred or stalled on some addresses. The others' mail went at once, and a code still worked after a wrong try and a restart.
- **The data:** eight kills during saves lost no confirmed draft, and a second server on the same folder was refused. With its log cut short, the server wouldn't start after a clean stop. After a kill it started with what was left, and logged why. I couldn't try out/backup, since `stet deploy` needs a tool that this machine lacks.
- **Towns of 200 in odd shapes,** such as a star, a row and all islands. No step took over about 0.3 s, or 1 s where everything borders everything. In some 40 dead ends on grids, "Back to where it worked" took up to 9 s. With tight limits it often found no draft to go back to, and said so.
- **A slow or lost connection:** 150 quick Undos, leaving and coming back with steps unsaved, going through proposals, and submitting while offline. Every step was saved, and she was told that the submission had failed.

## 2027-01-08, at 262f483
**No bug found.**

### For the owner to decide
Each of these was seen. "The row" is an open town with A to F in a row, 10 people each, and limits of 20 to 30.

1. **One proposal can block a true figure.** In the row, Bo submits ABC and DEF. Correcting A to 11 is refused, and the commissioner is told to make a copy, where everyone starts again. It's still refused once Bo is disabled, when his proposal isn't counted and he can't sign in to withdraw it. Anyone who joins can block a figure in this way, and the refusal doesn't say whose proposal it is. NOTES.md has this as its open question. Should a disabled account's proposal stand in the way? Should any?
2. **A correction can leave no valid plan, and the commissioner isn't warned.** In the row, correct B to 25. A only borders B, and has 10 people alone or 35 with B. The figure is saved with no remark, and a resident's empty draft says "Can't be finished". The ticket allows this, but setup warns when it finds no plan. Should the correction form warn too?
3. **One address can count twice if its domain has two spellings.** ann@münchen.example and ann@xn--mnchen-3ya.example each joined, submitted and were counted, although the server handed both codes to the relay for the very same address. ann@ｅxample.com and ann@eｘample.com, each with a full-width letter, also counted beside ann@example.com. Those two need a relay that takes such addresses, and I couldn't try whether a real one delivers them. README.md only admits to "two different addresses". Is disabling by hand enough here too?
4. **A first pasted row can be dropped without a word.** Pasting `A,10 (population est.)` and `B,20` reads only B, since the first row is taken for a heading, as NOTES.md says. On any later row, that cell is refused. Should a cell that starts with a number be a heading?

Only looks: a name of 40 wide letters with no space makes the drawing screen scroll sideways, and on a 1280-pixel window it pushes "Correct population" out of the table's view.

### What I tried
- **The built server, with 200 neighborhoods and 2,999 residents who each submitted twice.** Each counted once, and 300 random pairs matched a separate count. The tallies took 0.3 s, and were the same after a correction, which took 20 ms. The data survived restarts.
- **Bad callers:** corrections from a visitor and a resident, figures and places out of range, malformed and oversized plans, and inviting or withdrawing an account that's in use. All were refused. Of 20 corrections to one neighborhood at once, one was saved.
- **The page in Chromium, against the built server.** After 196 random drafts and corrections in small towns, with up to 500 million people in a neighborhood, the outlook and the districts' totals matched trying every plan. So did which corrections were accepted. In a town of 200, no step took over 0.2 s, with corrections arriving meanwhile.
- **Corrections that meet something else:** a lost reply, an outage, a restart, a reload with the form half filled in, a close, a submission on its way, an unsaved Undo, and "Back to where it worked". Also a deadline that passes with screens open, and one in the year 9999.
- **Odd text:** figures such as `6,620`, `12.0` and `１２`, names that are long, right to left or like a formula, on a phone and in the download, and pasted rows with stray quotes, tabs and line ends.
