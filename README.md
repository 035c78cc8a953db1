# Club Ground Pitch Planner

A full-screen terminal program that fits full-size and junior soccer pitches onto one field. It adds each pitch's wear to last season's damage, prices the turf that will need replacing, suggests small shifts that cost less, and prints tape measurements from two fixed posts.

    stet build
    tmp/main club.json            # plan on the screen; the file is created, and saved as you go
    tmp/main club.json --print    # each layout's cost and tape measurements

It's laid out for a terminal of 80 by 24 or more. Press `?` for all the keys.

## A year with it
1. `c` sets the size of the field, the two posts, the price of turf and how fast it wears.
2. `d` draws fences, paths and last season's damage.
3. `a` adds a pitch, with its bookings, pattern of wear and safety margin. The arrows move it, `t` turns it and Enter puts it down.
4. `n` copies the layout, so that you can try another, and `s` suggests shifts.
5. `p` compares the layouts' costs, and gives the measurements for marking out.
6. `E` ends the season. Worn-out turf is replaced, and the other wear becomes next season's damage.

To try it on a club with four pitches:

    cp examples/club.json tmp/club.json
    tmp/main tmp/club.json

Press `E` and `y` to play a season, and the next bill is 16,012.50. Press `n`, `s` and then `1` three times, and it falls to 11,712.50. Esc and `p` compare the two.

## How the bill is estimated
The field is made of 1 m squares. The busiest square of a goalmouth lasts 120 hours of matches, unless you set another figure, and a pitch's pattern says how much more slowly its other squares wear. A square is replaced if last season's damage and this season's wear come to 100%. "Paid for twice" counts the squares to replace that were new last summer.

## What's proved
- In every layout, even one that was read from an edited file, two pitches that are in use in the same minute never overlap, and neither is in the other's margin.
- No pitch or margin covers a fence or a path, or leaves the field.
- A square's wear is its damage plus the wear from each pitch on it. How much a pattern puts on each square, and the wear at which turf gives out, are only tested.
- The bill is the price times the number of worn-out squares, each counted once.
- Each suggested shift is allowed, and making it lowers the bill by just the saving that was quoted. This holds because every shift that the search finds is checked against the whole bill before it's offered. That the search finds each pitch's best shift is only tested, against trying every move.
- Over the summer, a square becomes new turf just if it was worn out, and none starts the next season worn out. Applying that to the whole field is only tested.
- A tape length is rounded to the nearest centimetre. That it runs from the right post to the right corner, on the side that's given, is only tested.

The screen, the keys, the forms, the report, saving and loading are only tested. Those tests include a failing disk, two people saving at once, and the largest field, of 1,000 by 1,000 m. With 234 pitches on that field, a key takes about a third of a second.
