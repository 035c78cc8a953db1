# Notes

## Open questions
None.

## Rules that must always hold
1. Two pitches that are booked at the same time never overlap.
2. No safety margin crosses a fence or a path, or leaves the field.
3. Where pitches overlap, their wear adds up, on top of last season's damage.
4. We pay once for each square of turf that wears out, and for no other.
5. A suggested shift always lowers the estimated bill, by just what it says.
6. The tape measurements lead to the pitch's corners, and each is right to the nearest centimetre.
7. A saved plan comes back as it was at its last change, and a file that can't be read is never overwritten.
8. Rescuing unsaved work never overwrites a file.
9. No change puts a post inside a pitch or its margin.
10. A plan that an earlier version could open still opens, with the same bills and tapes.
11. If the seasons are played as either course of the outlook says, each bill is exactly what the outlook gave.
12. Every shift along the shifting course is one that could be put down by hand, in that order.
13. Neither a suggestion nor the outlook ever moves a fixed pitch.
14. The program touches only the plan's file and its rescue files.
15. `b` changes nothing but the bookings of pitches with the selected pitch's name. No pitch is moved, added or removed.
16. What `b`'s message says happened is what happened.
17. One `u` after `b` puts every layout back as it was.
18. No shift is made by a key that was pressed after leaving its page.
19. On quitting after a change, the whole plan is in its file or a rescue file, or is printed.
20. Drawing damage or fresh grass never removes a fence or a path.
21. `b` is refused as a whole if it would cause a clash in any layout.

## Other rules
- Pitches, margins and the field are in whole metres, up to 1,000. Posts are placed to the centimetre, and may stand outside the field.
- A pitch runs east to west or north to south.
- Two pitches that are in use at once may have margins on the same grass, but neither may stand in the other's margin.
- The edge of the field counts as a fence. A margin may touch a fence or a path, and gets no wear.
- Times are on the 24-hour clock, and the hours from 1 to 7 are always shown with a zero. A booking lies within one day, and may start as another ends. One pitch's own bookings can't overlap.
- A post may stand exactly on a margin's outer edge. Moving one inside a pitch or margin of any layout is refused, even from elsewhere on the same pitch. The refusal names the post and the pitch.
- A plan that was saved with a post inside a pitch or margin opens with nothing moved, and the sidebar and the report say which post is in the way. That pitch can only be put down, edited or shifted so that it's clear of the posts. The rest works as usual, so it can be fixed or freed, `b` can give it bookings, and undo can put it back.
- A layout may be copied while a post is in the way.
- All layouts share the field, its damage, the posts and the rates. A fence, a path or a smaller field is refused if it would cut into any layout.
- `b` gives the selected pitch's bookings, even if it has none, to every pitch of exactly that name in the other layouts, fixed or not. It never changes the layout that's showing, and does nothing while a pitch is being moved.
- `b` counts the layouts that changed. If no other layout has the name, or all that do have these bookings, it says which, and there's nothing to save or undo. The same bookings in another order count as the same, and keep their order.
- For `b`, a clash is two pitches that would be too close while both are booked. The refusal names the first layout that would have one, the two pitches and the booking.
- A new pitch starts at the first place where it fits, row by row from the north-west, and is only turned if it has to be. That may be on a pitch that's booked at other times.
- A new layout is offered a name that isn't in use, and a new pitch one that no pitch in any layout has. Its number is one more than the count of pitches in the layout that's showing, or the next above that which is free. A name that's typed may repeat another.
- A pitch may be carried anywhere, but only put down where it fits. A move that hasn't been put down isn't saved.
- The patterns of wear and the starting rates are estimates. The club tunes the rates against a real bill.
- In drawing, `x` turns the fences and paths under the cursor, line or box into unworn grass, and says how many square metres that was. If there are none, it says so, and there's nothing to save or undo. Either way the line or box ends.
- Drawing wear on new turf says that it wasn't relaid after all, so it's no longer counted as paid for twice.
- Turf that's drawn as worn out is on the bill even if no pitch covers it.
- A suggestion moves one pitch by up to 5 m along each axis, and never turns it. Up to nine are listed, one for each pitch, and of two shifts that save as much the shorter, in a straight line, is offered. If they're as short, the one furthest north wins, and then the one furthest west. Each gives its pitch's number, as the sidebar counts them, and the first 20 columns of its name.
- A suggestion looks only at this season's bill, so it can add to "paid for twice", or to next season's bill.
- A pitch is fixed in one layout, and stays so when that's copied, the pitch is edited or moved by hand, or the season ends. It takes none of the nine suggestions, but its wear counts and other pitches keep clear of it. A new pitch is free.
- The outlook covers 1 to 10 seasons, starting with this one, at today's price, rates and bookings. A plan from an earlier version has five, and nothing fixed.
- In the outlook's shifting course, before each season, each pitch in turn, by its number, makes the shift that `s` would then choose for it, even if there are more than nine.
- A pitch that was saved with a post in its way stays there in the outlook, unless a shift both clears the post and lowers the bill.
- Each course marks its dearest season, the earliest on a tie. `--outlook` marks the lowest total in each column as cheapest, all of them on a tie.
- Enter on the outlook makes this season's shifts as one step to undo. It closes the page even if there are none.
- Given `--print` and `--outlook`, in either order, the report comes first. If the outlook is refused, neither is printed.
- Ending a season counts the layout that's showing as the one that was played. Damage is carried over in whole percents, rounded down.
- Amounts have no currency sign. The price of a square includes laying it.
- A corner is marked `*` if its tapes are within 15 degrees of being in line, or within 30 if one of them is under 2 m.
- A pitch's lines and name never hide worn-out turf on the map. The name moves down, or is left out.
- A letter that's pressed with Alt, or within 50 ms of Esc, is never a command, whether or not the program is busy.
- If keys from before the screen opened are dropped, an outlook or list of shifts that earlier keys opened is closed, since one of them may have been its Esc.
- Undo goes back to the start of this run. Switching layouts isn't a step to undo.
- A plan that's only looked at isn't written again, even on quitting. Opening the outlook or switching layouts is only looking: the layout that's showing is saved along with the next change.
- A missing file is only created once the screen has opened.
- If the file was changed by someone else, it isn't overwritten. A save that fails is tried again twice a second, and the screen says "Not saved" until one goes through, and whether the file is missing or has changed. Quitting with changes that can't be saved exits with 1.
- After a change, even one that was undone, ending with a file that isn't byte for byte what was last saved counts as ending with unsaved work. That includes a later save by someone else. Creating a missing file isn't a change.
- After a signal, the program has two minutes to finish the keys that it has begun on. Then it's stopped, with no last save.
