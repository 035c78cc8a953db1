# Notes

## Open questions
- **May two pitches that are in use at once share a safety margin?** The spec only says that they never overlap. Here neither may stand in the other's margin, since a margin with a match on it isn't safe, but the two margins may cover the same grass.
- **How fast does turf wear?** The spec gives no figures. The patterns of wear and the starting rates are estimates, and the club should tune the rates against a real bill.
- **Does any pitch need to lie at an angle?** Here each runs east to west or north to south.
- **Should a suggestion spare last summer's new turf?** Here it only lowers this season's bill, so it can add to "paid for twice", or to next season's bill. It could instead be held back if more turf would be paid for twice.
- **Is new turf still new once wear is drawn on it?** Here it becomes ordinary grass, so it stays on the bill if it wears out, but isn't counted as paid for twice. A square could instead remember both.

## Rules that must always hold
1. Two pitches that are booked at the same time never overlap.
2. No safety margin crosses a fence or a path, or leaves the field.
3. Where pitches overlap, their wear adds up, on top of last season's damage.
4. We pay once for each square of turf that wears out, and for no other.
5. A suggested shift always lowers the estimated bill, by just what it says.
6. The tape measurements lead to the pitch's corners, and each is right to the nearest centimetre.
7. A saved plan comes back as it was at its last change, and a file that can't be read is never overwritten.
8. Rescuing unsaved work never overwrites a file.
9. No change puts a post inside a pitch or its margin.
10. A plan that an earlier version could open still opens, with the same bills and tapes.

## Other rules
- Pitches, margins and the field are in whole metres, up to 1,000. Posts are placed to the centimetre, and may stand outside the field.
- The edge of the field counts as a fence. A margin may touch a fence or a path, and gets no wear.
- Times are on the 24-hour clock, and the hours from 1 to 7 are always shown with a zero. A booking lies within one day, and may start as another ends. One pitch's own bookings can't overlap.
- A post may stand exactly on a margin's outer edge. Moving one inside a pitch or margin of any layout is refused, even from elsewhere on the same pitch. The refusal names the post and the pitch.
- A plan that was saved with a post inside a pitch or margin opens with nothing moved, and the sidebar and the report say which post is in the way. That pitch can only be put down, edited or shifted so that it's clear of the posts. The rest works as usual, so copying its layout copies the pitch as it stands, and undo can put it back.
- All layouts share the field, its damage, the posts and the rates. A fence, a path or a smaller field is refused if it would cut into any layout.
- A new pitch starts at the first place where it fits, row by row from the north-west, and is only turned if it has to be. That may be on a pitch that's booked at other times.
- A new pitch or layout is offered a name that isn't in use. A name that's typed may repeat another.
- A pitch may be carried anywhere, but only put down where it fits. A move that hasn't been put down isn't saved.
- Turf that's drawn as worn out is on the bill even if no pitch covers it.
- A suggestion moves one pitch by up to 5 m along each axis, and never turns it. Up to nine are listed, one for each pitch, and of two shifts that save as much the shorter, in a straight line, is offered. Each gives its pitch's number, as the sidebar counts them, and the first 20 columns of its name.
- Ending a season counts the layout that's showing as the one that was played. Damage is carried over in whole percents, rounded down.
- Amounts have no currency sign. The price of a square includes laying it.
- A corner is marked `*` if its tapes are within 15 degrees of being in line, or within 30 if one of them is under 2 m.
- A pitch's lines and name never hide worn-out turf on the map. The name moves down, or is left out.
- A letter that's pressed with Alt, or within 50 ms of Esc, is never a command.
- Undo goes back to the start of this run. Switching layouts isn't a step to undo.
- A plan that's only looked at isn't written again, even on quitting. Switching layouts is only looking: the layout that's showing is saved along with the next change.
- A missing file is only created once the screen has opened.
- If the file was changed by someone else, it isn't overwritten. A save that fails is tried again twice a second, and the screen says "Not saved" until one goes through. Quitting with changes that can't be saved exits with 1.
- After a signal, the program has two minutes to finish the keys that it has read. Then it's stopped, with no last save.
