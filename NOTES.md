# Notes

## Open questions
- **May two pitches that are in use at once share a safety margin?** The spec only says that they never overlap. Here neither may stand in the other's margin, since a margin with a match on it isn't safe, but the two margins may cover the same grass.
- **How fast does turf wear?** The spec gives no figures. The patterns of wear and the starting rates are estimates, and the club should tune the rates against a real bill.
- **Does any pitch need to lie at an angle?** Here each runs east to west or north to south.

## Rules that must always hold
1. Two pitches that are booked at the same time never overlap.
2. No safety margin crosses a fence or a path, or leaves the field.
3. Where pitches overlap, their wear adds up, on top of last season's damage.
4. We pay once for each square of turf that wears out, and for no other.
5. A suggested shift always lowers the estimated bill, by just what it says.
6. The tape measurements lead to the pitch's corners, to the nearest centimetre.
7. A saved plan comes back as it was left, and a file that can't be read is never overwritten.
