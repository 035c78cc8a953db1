# Notes

## Rules that must always hold
1. Two pitches that are booked at the same time never overlap.
2. No safety margin crosses a fence or a path, or leaves the field.
3. No change puts a post inside a pitch or its margin.
4. Drawing damage or fresh grass never removes a fence or a path.
5. Where pitches overlap, their wear adds up, on top of last season's damage. We pay once for each square of turf that wears out, and for no other.
6. A suggested shift always lowers the estimated bill, by just what it says.
7. Either course of the outlook can be played by hand, with its shifts in the order given, and each bill is then exactly what the outlook gave.
8. Neither a suggestion nor the outlook ever moves a fixed pitch.
9. No shift is made by a key that was pressed after leaving its page.
10. The tape measurements lead to the pitch's corners, and each is right to the nearest centimetre.
11. `b` changes nothing but the bookings of pitches with the selected pitch's name, and is refused as a whole if it would cause a clash in any layout. Its message says what happened, and one `u` puts every layout back as it was.
12. A saved plan comes back as it was at its last change. On quitting after a change, the whole plan is in its file or a rescue file, or is printed.
13. The program touches only the plan's file and its rescue files. It never overwrites a file that can't be read, and a rescue overwrites nothing.
14. A plan that an earlier version could open still opens, with the same bills and tapes.

## Other rules
These are the ones that neither SPEC.md nor README.md gives.

### The field and its pitches
- Pitches, margins and the field are in whole metres, up to 1,000. A pitch runs east to west or north to south.
- A margin gets no wear. It may touch a fence or a path, and share grass with the margin of a pitch that's in use at the same time.
- All layouts share the field, its damage, the posts and the rates. A fence, a path or a smaller field is refused if it would cut into any layout.
- Posts are placed to the centimetre, and may stand outside the field or exactly on a margin's outer edge. Moving one inside a pitch or margin is refused, even from elsewhere on the same pitch, and the refusal names the post and the pitch.
- If a plan was saved with a post in a pitch's way, nothing is moved, and the sidebar and the report say which post it is. That pitch can be fixed or freed where it stands, but can only be edited or shifted so that it's clear of the posts.
- A new pitch is free, and starts at the first place where it fits, row by row from the north-west. It's only turned if it has to be, and may start on a pitch that's booked at other times.
- A pitch may be carried anywhere, but only put down where it fits. A move that hasn't been put down isn't saved.
- A new layout is offered a name that isn't in use. A new pitch's number is one more than the count of pitches in the layout that's showing, or the next above that which is free. A name that's typed may repeat another.
- In drawing, `x` turns the fences and paths under the cursor, line or box into unworn grass, and says how many square metres that was. If there are none, it says so, and there's nothing to save or undo. Either way the line or box ends.

### Bookings
- A booking lies within one day, and may start as another ends. The hours from 1 to 7 are always shown with a zero.
- `b` carries even an empty list of bookings, and to fixed pitches too. It never changes the layout that's showing, and does nothing while a pitch is being moved. Its refusal names the first layout that would have a clash, the two pitches and the booking.

### Costs, shifts and the outlook
- Amounts have no currency sign. The price of a square includes laying it.
- Damage is carried over in whole percents. Drawing wear on new turf says that it wasn't relaid after all, so it's no longer counted as paid for twice.
- A suggestion never turns a pitch, and a shift's length is measured in a straight line. It looks only at this season's bill, so it can add to "paid for twice", or to next season's bill.
- Each suggestion gives its pitch's number, as the sidebar counts them, and the first 20 columns of its name.
- A pitch is fixed in one layout, and stays so when that's copied, the pitch is edited or moved by hand, or the season ends.
- A plan from before there was an outlook has one of five seasons, and nothing fixed.
- Enter on the outlook makes this season's shifts as one step to undo. It closes the page even if there are none.
- `--outlook` marks the lowest total in each column as cheapest, all of them on a tie. Given `--print` too, in either order, the report comes first, and neither is printed if the outlook is refused.

### The screen and the report
- A corner is marked `*` if its tapes are within 15 degrees of being in line, or within 30 if one of them is under 2 m.
- A pitch's lines and name never hide worn-out turf on the map. The name moves down, or is left out.
- A letter that's pressed with Alt, or within 50 ms of Esc, is never a command.
- If keys from before the screen opened are dropped, an outlook or list of shifts that earlier keys opened is closed, since one of the dropped keys may have been its Esc.
- Undo goes back to the start of this run. Switching layouts isn't a step to undo.

### Saving
- Only a change is a reason to write the file, and the layout that's showing is saved along with it. Opening the outlook isn't a change. Nor is creating a missing file, which is only done once the screen has opened.
- A save that fails is tried again twice a second. Until one goes through, the screen says "Not saved", and whether the file is missing or has changed.
- After a change, even one that was undone, ending with a file that isn't byte for byte what was last saved counts as ending with unsaved work. That includes a later save by someone else. Quitting then exits with 1.
