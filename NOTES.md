# Notes

## Open questions about the spec
There are none.

## Rules that must always hold
1. A submitted proposal puts every neighborhood in exactly one district, and each district is in one piece and within the limits, for as long as it stays submitted.
2. Nobody but its author can see or change a draft, not even an admin.
3. Only its author can submit, change or withdraw a proposal, and only while its exercise is open and its deadline is still to come.
4. Only commissioners see other people's proposals or the tallies. Only they set up, open or close an exercise, or correct a population.
5. Each resident counts once in an exercise's tallies, however often she resubmits. Her proposal is left out if her account is disabled, and for no other reason.
6. Where a filled-in neighborhood was put makes no difference to any tally.
7. Nobody can make their own account, or be mailed a code to join, at an address with a character outside ASCII, or with a plus sign before its @.
8. An exercise that has been opened can't be deleted, and its map and limits only change by a correction.
9. A correction changes one neighborhood's population, and is listed for good. It redraws nobody's districts and changes no tally. It never leaves a town with no valid plan, unless the commissioner was warned and accepted.
10. Land that finished districts cut off, and that can't fill whole districts, is always warned of, whether it's free or in districts that are too small. A draft made of some of a valid plan's districts never gets a warning.
11. "Can be finished" and "Can't be finished" are never wrong. "Finish it for me" always gives a valid plan, with everything that she had placed still in the same district.
12. "Start over", "Go back to what I submitted" and "Back to where it worked" never replace work that its author hasn't agreed to lose.
13. Adding, saving, pasting or opening never leaves out a border, a row or a limit that a commissioner entered without telling them.
14. Nobody is told that their text may not have been saved when the app knows that it was, or when a form that was refused still holds it.

## Other rules

### Accounts
- A visitor can join or sign in, and sees nothing else. A resident is one account with a confirmed email address, and sees only the exercises that have been opened. She never sees the results, even after the close.
- Commissioners can invite and disable residents. They may draw drafts, to try a map, but don't submit. A resident who becomes one keeps the proposal that she had, and can still withdraw it.
- An address that can't make its own account (rule 7) can be invited, and then signs in and counts like any other. Its refusal says why and suggests an invitation, and is the same whether or not the plain address has an account. One with both faults is refused for being outside ASCII.
- A disabled account's proposals are still listed, and count again once it's enabled. That goes for a closed exercise too, since duplicates are mostly found after the close.
- A request may have up to 64 KiB, or 2 MB to set up or manage an exercise.

### Setting up
- Both limits are inclusive, and any number of districts that fits them will do. A neighborhood may have no people, as a park does.
- No two neighborhoods have the same name, whatever its case or the kind and number of spaces between its words.
- Under "Borders", a neighborhood whose whole name is typed heads the list, whatever its case or spacing, so Enter never picks another. That includes one that's chosen already, and the one that's being edited, which is refused at "Save".
- At "Add" or "Save", a possible neighbor's whole name that's still in that box counts as chosen. Any other text that isn't blank saves nothing, and the form says why and keeps what was entered. After "Add" succeeds, the box is empty.
- A pasted population may have commas between its thousands if it's quoted, or in a spreadsheet's cell. A row such as `101, 6,120, 102` is refused as unclear. With no spaces it's read as CSV, so 120 is a neighbor. A semicolon always separates neighbors.
- A paste's first row is left out as a heading if its second cell contains the word "population", in any case. So `Name,2020 Population` is one, but so is `Ash,10 (population est.)`. A notice quotes its first two cells until it's dismissed, another paste succeeds or the screen is left.
- If someone else's change takes a form away, as opening the exercise does, a banner quotes what it held that differs from what's saved, including neighbors that were newly chosen. The two limits count as one, so one that was typed back may be quoted beside one that was lost.
- While the limits' form has an unsaved change, "Open to residents" opens nothing, keeps what was typed, and says to save the limits first. It can be pressed for that even if the saved limits are in the way. "Open this exercise?" gives the limits that will be fixed.
- If a quick search finds no valid plan, the commissioner is warned, and may still open the map.
- Moving or clearing a deadline that has passed opens its exercise again, unless it was closed by hand.

### Corrections
- A figure with which the map couldn't have been opened is refused in the same words. If submitted proposals are in the way, a disabled account's included, the commissioner is told how many, and can make a copy. A form whose neighborhood has been corrected since it was opened, even back to the same figure, saves nothing and says so until it's opened again.
- The question about a figure with no valid plan only comes if nothing refuses it, and every refusal still applies after accepting. Declining saves nothing, and leaves the form as it was.
- A correction applies at once on every screen, the outlook included. The drawing screen and the Neighborhoods tab list the corrections, newest first, with their dates and without their authors. A copy has the corrected figures and no list.

### Warnings
- A pocket gets a warning if it can't fill a whole number of districts. While a district is still too small, the largest pocket that it can grow into is let off if the two can do so together. Of equal pockets, that's the one with the earliest neighborhood. So a warning can still come on the way to a district that will work.
- Connected land that's free or in too-small districts, taken as far as it reaches, gets a warning on the same test. That takes the place of any for a pocket that those districts grow into.
- The map marks a warning's free neighborhoods as stranded, and a choice that would cut them off says so, unless it's a district's first. Neither happens if the land has most of the free neighborhoods and is too large for one district. If none of it is free, all of it is marked and still shows its districts' numbers, but no choice speaks of it.
- A warning offers "Take it into District N" if a bordering district that has no part of its land has room for it all.
- A warning never stops a step. A draft may have districts that are too large or in pieces, and only submitting is refused.

### Drawing
- A draft can be changed without changing the proposal that was submitted from it, and even after its exercise closes.
- To finish a draft is to reach a valid plan by placing its free neighborhoods, in her districts or in new ones. Nothing placed moves, even if it was filled in, and no two districts merge.
- The outlook says "Checking…", and within two seconds of a change "Can be finished", "Can't be finished" or "Not sure". Drawing never waits for it, and it's never an earlier draft's. In a town of over 12 neighborhoods, a device with no answer after a second and a half says "Not sure", and then gives the answer if its search finds one.
- "Finish it for me" is offered with "Can be finished" while anything is free. It's one step, and submits nothing. Its result depends only on the town and her draft.
- What it places is filled in until she moves or removes it, or presses "Keep as mine", which is one step for a whole district. "Take it into District N" counts as moving. What's filled in is part of a draft and of a proposal, so she can resubmit when nothing else differs. Those saved before there was such a thing have none.
- Undo goes back through this visit's steps. After a reload, or a change from another window, it takes neighborhoods off the end of the last district. A step that can't be saved is taken back, along with any after it. Neither that nor a correction costs her any Undo or Redo.
- "Start over" and "Go back to what I submitted" ask first, unless the draft is empty, and say how many neighborhoods it has placed. Accepting is one step for Undo.
- "Back to where it worked" is offered with "Can't be finished". It asks first, giving the number of steps, and then acts like pressing Undo until the outlook is "Can be finished", so it passes over "Not sure". If Undo reaches no such draft, she's told.
- Declining any of those three changes nothing. If the draft changes before she accepts, it's kept, and she's told why. A correction stops "Back to where it worked" in the same way.
- The zoom buttons are beside a map, and never over its land. On a phone they're under it, with the current district's total, the outlook and the first warning's heading, which stay in view while the map is. Her receipt and the corrections go below the map there, so that nothing moves it.
- On a phone, a map whose names would be small has larger ones in place of its populations. It keeps the districts' numbers, "filled in" and the shares.

### Results
- A resident is among the "residents counted" even if all of her proposal was filled in. Commissioners see which of a proposal's neighborhoods were, and their list says how many.
- Each share comes with the residents that it rests on: "2 of 3" in the table and in the list for one neighborhood, and "With a say" as the download's last column. A group says "at least 1 resident", by its least supported pair. A pair with no share is never in one group.
- The table and its download list only the pairs that someone keeps together, in order of how many do, and then of share. The groups and the list for one neighborhood go by share first. A tie between groups, in both, goes to the neighborhoods that were entered first.
- The view of one neighborhood only says that everyone gives it a district of its own if nothing at all was filled in.
