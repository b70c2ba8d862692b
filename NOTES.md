# Notes

## Open questions about the spec
- **Should partly drawn land be offered to a district?** Here "Take it into District N" is for land that's all free, or all in districts that are too small. A warning about some of each is taken as one of the "other warnings" that stay as they are, so it has no button, and only its free neighborhoods are marked.

## Who may see and do what
- A **visitor** can join or sign in, and sees nothing else.
- A **resident** sees the exercises that have been opened. In each she has one draft, and can submit, resubmit or withdraw one proposal.
- A **commissioner** sets up, opens and closes exercises, sees the submitted proposals with their authors' names, and sees the tallies. They can invite and disable residents.
- An **admin** is a commissioner who also gives out roles.

## Rules that must always hold
1. A submitted proposal puts every neighborhood in exactly one district.
2. Each of its districts is in one piece, and within the population limits.
3. Nobody but its author can see or change a draft, not even an admin.
4. Each resident counts once in an exercise's tallies, however often she resubmits.
5. Nobody can submit, change or withdraw someone else's proposal.
6. Only commissioners see other people's proposals, or the tallies.
7. Only commissioners can set up, open or close an exercise.
8. Once an exercise has been opened, its map and limits never change, and it can't be deleted.
9. No proposal is added, changed or withdrawn unless its exercise is open and its deadline is still to come.
10. The tallies leave out a proposal if its account is disabled, and for no other reason.
11. Land that finished districts cut off, and that can't fill whole districts, is always warned of, whether it's free or in districts that are too small.
12. A draft made of some of a valid plan's districts never gets a warning.
13. Neither "Start over" nor "Go back to what I submitted" replaces work that its author hasn't agreed to lose.

## Other rules
- A resident is one account, with a confirmed email address, and nothing checks where she lives. For a closed roll, turn off `anyone_may_join` and invite people.
- An address with a plus sign before its @ can't create its own account, and is mailed no code. The refusal is the same whether or not the plain address has an account. Such an address can be invited, and an account that has one signs in and counts like any other.
- Both population limits are inclusive. A neighborhood may have no people, as a park does.
- The number of districts isn't fixed. Any number that fits the limits will do.
- Commissioners may draw drafts, to try a map, but don't submit. Residents don't see the results, even after an exercise closes.
- A border goes both ways, whichever side it was entered on.
- A map has at most 200 neighborhoods, and no two have the same name, whatever its case or the kind and number of spaces between its words.
- A pasted population may have commas between its thousands if it's quoted, or in a spreadsheet's cell. A row such as `101, 6,120, 102` is refused as unclear. With no spaces it's read as CSV, so 120 is a neighbor. A semicolon always separates neighbors, and a first row whose second cell says "population" is a heading.
- A map can't be opened while a neighborhood is over the largest limit, or while it or one of its islands can't fill a whole number of districts. If a quick search finds no valid plan, the commissioner is warned, and may still open it.
- Warnings go by population, and not by shape.
- A pocket is a connected group of neighborhoods that are in no district. It gets a warning if it can't fill a whole number of districts. While a district is still too small, the largest pocket that it can grow into is let off if the two can do so together. Of equal pockets, that's the one with the earliest neighborhood. So a warning can still come on the way to a district that will work.
- Any connected land that's free or in too-small districts, taken as far as it reaches, also gets a warning if it can't fill a whole number of districts. That takes the place of any for a pocket that those districts grow into.
- If none of that land is free, all its neighborhoods are marked as stranded, and still show their district's number. "Take it into District N" is then offered if a bordering district that has no part of the land has room for it all. No choice's note speaks of such land.
- A warning's free neighborhoods are marked on the map, and a choice that would cut them off says so, unless it's a district's first. Land gets only the warning if it has most of the free neighborhoods and is too large for one district.
- A warning never stops a step. A draft may have districts that are too large or in pieces, and only submitting is refused.
- Changing a draft doesn't change the proposal that was submitted from it. A draft can still be changed after its exercise closes.
- Moving or clearing a deadline that has passed opens its exercise again, unless it was closed by hand.
- A disabled account's proposals are listed, but aren't counted until it's enabled again. A resident who becomes a commissioner keeps the proposal that she had, and can still withdraw it.
- Disabling an account changes a closed exercise's tallies too, since duplicates are mostly found after the close.
- Shares are rounded down, so 100% means everyone.
- Undo goes back through this visit's steps. After a reload, or a change from another window, it takes neighborhoods off the end of the last district.
- "Start over" and "Go back to what I submitted" ask first, unless the draft is empty, and say how many neighborhoods it has placed. Declining changes nothing, and accepting is one step for Undo. If the draft has changed by the time she accepts, it's kept, and she's told why.
- A step that can't be saved is taken back, along with any after it, and leaves Undo and Redo as they were.
- The zoom buttons are beside a map, and never over its land. On a phone they're under it, with the current district's total and the first warning's heading, which stay in view while the map is. Her receipt goes below the map there, so that no step moves it.
- A request may have up to 64 KiB, or 2 MB to set up or manage an exercise.
