# Notes

## Open questions about the spec
There are none.

## Who may see and do what
- A **visitor** can join or sign in, and sees nothing else.
- A **resident** sees the exercises that have been opened. In each she has one draft, and can submit, resubmit or withdraw one proposal.
- A **commissioner** sets up, opens and closes exercises, corrects their populations, sees the submitted proposals with their authors' names, and sees the tallies. They can invite and disable residents.
- An **admin** is a commissioner who also gives out roles.

## Rules that must always hold
1. A submitted proposal puts every neighborhood in exactly one district.
2. Each of its districts is in one piece, and within the population limits, for as long as it stays submitted.
3. Nobody but its author can see or change a draft, not even an admin.
4. Each resident counts once in an exercise's tallies, however often she resubmits.
5. Nobody can submit, change or withdraw someone else's proposal.
6. Only commissioners see other people's proposals, or the tallies.
7. Only commissioners can set up, open or close an exercise, or correct a population.
8. Once an exercise has been opened, its map and limits never change, apart from corrections to its populations, and it can't be deleted.
9. No proposal is added, changed or withdrawn unless its exercise is open and its deadline is still to come.
10. The tallies leave out a proposal if its account is disabled, and for no other reason.
11. Land that finished districts cut off, and that can't fill whole districts, is always warned of, whether it's free or in districts that are too small.
12. A draft made of some of a valid plan's districts never gets a warning.
13. Neither "Start over" nor "Go back to what I submitted" replaces work that its author hasn't agreed to lose. Nor does "Back to where it worked".
14. "Can be finished" and "Can't be finished" are never wrong.
15. "Finish it for me" always gives a valid plan, with everything that she had placed still in the same district.
16. Where a filled-in neighborhood was put makes no difference to any tally.
17. Every correction is listed, and stays listed.
18. A correction changes one neighborhood's population. Nobody's districts are redrawn, and no tally changes.
19. Adding, saving, pasting or opening never leaves out a border, a row or a limit that a commissioner entered without telling them.
20. Nobody can make their own account, or be mailed a code to join, at an address with a character outside ASCII.
21. No correction leaves a town with no valid plan, unless the commissioner was warned and accepted.
22. Nobody is told that their text may not have been saved when the app knows that it was, or when a form that was refused still holds it.

## Other rules
- A resident is one account, with a confirmed email address, and nothing checks where she lives. For a closed roll, turn off `anyone_may_join` and invite people.
- An address with a plus sign before its @ can't create its own account, and is mailed no code. The refusal is the same whether or not the plain address has an account. Such an address can be invited, and an account that has one signs in and counts like any other.
- The same goes for an address with a character outside ASCII. Its refusal says why, and suggests asking for an invitation, even if it has a plus sign too.
- Both population limits are inclusive. A neighborhood may have no people, as a park does.
- The number of districts isn't fixed. Any number that fits the limits will do.
- Commissioners may draw drafts, to try a map, but don't submit. Residents don't see the results, even after an exercise closes.
- A border goes both ways, whichever side it was entered on.
- Under "Borders", a neighborhood whose whole name is typed heads the list, whatever its case or spacing, so Enter never picks another. That includes one that's chosen already, and the one that's being edited, which is refused at "Save".
- At "Add" or "Save", a possible neighbor's whole name that's still in that box counts as chosen. Any other text that isn't blank saves nothing, and the form says why and keeps what was entered. After "Add" succeeds, the box is empty.
- If someone else's change takes a form away, as opening the exercise does, a banner quotes what it held unsaved, including neighbors that were newly chosen. Text that's the same as what's saved isn't quoted. The two limits count as one for that, so one that was typed back may be quoted beside one that was lost.
- A map has at most 200 neighborhoods, and no two have the same name, whatever its case or the kind and number of spaces between its words.
- A pasted population may have commas between its thousands if it's quoted, or in a spreadsheet's cell. A row such as `101, 6,120, 102` is refused as unclear. With no spaces it's read as CSV, so 120 is a neighbor. A semicolon always separates neighbors.
- When a paste succeeds with a row left out as a heading, a notice quotes that row's first two cells. It stays until it's dismissed, another paste succeeds or the screen is left.
- A map can't be opened while a neighborhood is over the largest limit, or while it or one of its islands can't fill a whole number of districts. If a quick search finds no valid plan, the commissioner is warned, and may still open it.
- While the limits' form has an unsaved change, "Open to residents" opens nothing, and says to save the limits first. It can be pressed for that even if the saved limits are in the way. What was typed stays. "Open this exercise?" gives the limits that will be fixed.
- A population can only be corrected while its exercise is open and its deadline is still to come. A figure with which the map couldn't have been opened is refused in the same words, and the current figure changes nothing. No draft stands in a correction's way.
- A correction that would put any submitted proposal outside the limits is refused, a disabled account's included. The commissioner is told how many are in the way, and can make a copy.
- If setup's search finds no valid plan with a new figure, the commissioner is told, and asked whether to save it anyway. Declining saves nothing, and leaves the form as it was. Nothing is asked if the figure would be refused, or if there's a submitted proposal. Every refusal still applies after accepting.
- If that neighborhood has been corrected since the form was opened, even back to the same figure, the form saves nothing and says so, until it's opened again.
- A correction applies at once on every screen, the outlook included. Residents keep their drafts, and their Undo and Redo.
- The drawing screen and the Neighborhoods tab list the corrections, newest first, with their dates and without their authors. On a phone the list is below the map. A copy has the corrected figures and no list.
- Warnings go by population, and not by shape.
- A pocket is a connected group of neighborhoods that are in no district. It gets a warning if it can't fill a whole number of districts. While a district is still too small, the largest pocket that it can grow into is let off if the two can do so together. Of equal pockets, that's the one with the earliest neighborhood. So a warning can still come on the way to a district that will work.
- Any connected land that's free or in too-small districts, taken as far as it reaches, also gets a warning if it can't fill a whole number of districts. That takes the place of any for a pocket that those districts grow into.
- If none of that land is free, all its neighborhoods are marked as stranded, and still show their district's number. No choice's note speaks of such land.
- A warning offers "Take it into District N" if a bordering district that has no part of its land has room for it all, whether the land is free, drawn or some of each.
- A warning's free neighborhoods are marked on the map, and a choice that would cut them off says so, unless it's a district's first. Land gets only the warning if it has most of the free neighborhoods and is too large for one district.
- A warning never stops a step. A draft may have districts that are too large or in pieces, and only submitting is refused.
- Changing a draft doesn't change the proposal that was submitted from it. A draft can still be changed after its exercise closes.
- Moving or clearing a deadline that has passed opens its exercise again, unless it was closed by hand.
- A disabled account's proposals are listed, but aren't counted until it's enabled again. A resident who becomes a commissioner keeps the proposal that she had, and can still withdraw it.
- Disabling an account changes a closed exercise's tallies too, since duplicates are mostly found after the close.
- A resident has a say on a pair unless both are filled in. She keeps it together only if neither is filled in and they share a district. She's among the "residents counted" even if all of her proposal was filled in.
- A pair's share is those who keep it together, out of those with a say. It's rounded down, so 100% means all of them. A pair on which nobody has a say has no share, and is never in one group.
- The table of pairs and its download list only the pairs that someone keeps together. The download's last column is "With a say".
- The table starts in order of how many keep a pair together, and then of share. The groups and the view of one neighborhood go by share first.
- A tie between groups, in both share and number of residents, goes to the neighborhoods that were entered first.
- Each group gives the fewest residents who keep any of its pairs together, as in "at least 1 resident". The list for one neighborhood has a count such as "2 of 3" beside each share.
- Commissioners see which of a proposal's neighborhoods were filled in, and their list says how many.
- To finish a draft is to reach a valid plan by placing its free neighborhoods, in her districts or in new ones. Nothing placed moves, even if it was filled in, and no two districts merge.
- Within two seconds of a change, the outlook is "Can be finished", "Can't be finished" or "Not sure". Drawing never waits for it, it's never an earlier draft's, and it has no effect on the warnings. Until it comes, the screen says "Checking…".
- In a town of over 12 neighborhoods, a device that has no answer after a second and a half says "Not sure", and then gives the answer if its search finds one.
- The view of one neighborhood only says that everyone gives it a district of its own if nothing at all was filled in.
- "Back to where it worked" is offered with "Can't be finished". It asks first, giving the number of steps, and then acts like pressing Undo until the outlook is "Can be finished", so it passes over "Not sure". If Undo reaches no such draft, or the draft or a population changes before she accepts, she's told and nothing is undone.
- "Finish it for me" is offered with "Can be finished" while anything is free. It's one step, keeps her districts' numbers and submits nothing. Its result depends only on the town and her draft.
- What it places is filled in until she moves or removes it, or presses "Keep as mine", which is one step for a whole district. "Take it into District N" counts as moving.
- What's filled in is part of a draft and of a proposal, so she can resubmit when nothing else differs. Those saved before there was such a thing have nothing filled in.
- Undo goes back through this visit's steps. After a reload, or a change from another window, it takes neighborhoods off the end of the last district.
- "Start over" and "Go back to what I submitted" ask first, unless the draft is empty, and say how many neighborhoods it has placed. Declining changes nothing, and accepting is one step for Undo. If the draft has changed by the time she accepts, it's kept, and she's told why.
- A step that can't be saved is taken back, along with any after it, and leaves Undo and Redo as they were.
- The zoom buttons are beside a map, and never over its land. On a phone they're under it, with the current district's total, the outlook and the first warning's heading, which stay in view while the map is. Her receipt goes below the map there, so that no step moves it.
- On a phone, a map whose names would be small has larger ones in place of its populations. It keeps the districts' numbers, "filled in" and the shares.
- A request may have up to 64 KiB, or 2 MB to set up or manage an exercise.
