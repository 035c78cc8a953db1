# Club Ground Pitch Planner

Every summer, an amateur football club pays to replace the turf that has worn out in front of its goals. This program helps the groundskeeper and the finance committee to pay less, by shifting the pitches between seasons so that the same grass isn't worn out twice.

You draw the field, and place full-size and junior pitches on it with their weekly bookings. The program adds their wear to last season's damage, prices the turf that will need replacing, and suggests small shifts that cost less. It also looks ahead over the coming seasons, and prints tape measurements from two fixed posts for marking out.

## Try it
You need Stet, and a terminal of 80 by 24 or more. From the top of this project, build the program and open a copy of the example club, which has four pitches:

    stet build
    cp examples/club.json tmp/club.json
    tmp/main tmp/club.json

1. The screen shows the field, and this season's turf bill of 5,737.50.
2. Press `E` and then `y` to end the season. If no pitch moves, the next bill is 16,012.50.
3. Press `n` to copy the layout, `s` to list the suggested shifts, and `1` three times to make the best one each time. The bill falls to 11,712.50.
4. Press Esc to close the list, and `p` to compare the two layouts and see their tape measurements.
5. Press Esc to close that page. You can now press `?` for a page of all the keys, or `q` to quit.

Each change is saved as you make it. To print from the saved plan without opening the screen, run one of these:

    tmp/main tmp/club.json --print      # each layout's cost and tape measurements
    tmp/main tmp/club.json --outlook    # each layout's costs over the coming seasons

To plan your own club's ground, give the name of a file that doesn't exist yet, and the program creates it.

## A year with it
1. `c` sets the size of the field, the two posts, the price of turf, how fast it wears and how many seasons the outlook covers.
2. `d` draws fences, paths and last season's damage. Damage and fresh grass are swept over fences and paths, and `x` takes out one that was drawn by mistake.
3. `a` adds a pitch, with its bookings, pattern of wear and safety margin. The arrows move it, `t` turns it and Enter puts it down.
4. `n` copies the layout, so that you can try another, and `s` suggests shifts. `f` fixes a pitch that can't move every year, or frees it. When a team's times change, edit its pitch with `e`, and `b` carries them to the other layouts.
5. `o` gives the outlook, and Enter there makes this season's shifts.
6. `p` compares the layouts' costs, and gives the measurements for marking out.
7. `E` ends the season. Worn-out turf is replaced, and the other wear becomes next season's damage.

## Bookings
Bookings are on the 24-hour clock, as in `Tue 18-19:30, Sat 14-16`. One that starts from 1 to 7 is refused unless it has a zero, so write `Sat 14-16` for the afternoon, or `Sat 02-04` for the night. Other hours aren't questioned: `8-10` always means the morning.

`b` gives the selected pitch's bookings to every pitch of exactly that name in the other layouts, in place of those that they had, as one step to undo. If that would put two games on the same grass in any layout, it says where, and changes none. Move or rebook a pitch there, and try again.

## The outlook
The outlook plays the layout that's showing for five seasons, or any number from 1 to 10, at today's price, rates and bookings. It compares two courses:
- In **staying put**, no pitch moves.
- In **shifting**, before each season, each pitch that isn't fixed makes the shift that `s` would then choose for it, in the order of their numbers.

On the example club, they cost 61,337.50 and 41,812.50. Shifting looks only one season ahead at a time, so it may cost more overall.

## How the bill is estimated
The field is made of 1 m squares. The middle of a goal line lasts 120 hours of matches, unless you set another figure, and a pitch's pattern says how much more slowly each square wears. The busiest square is half a metre from there, so on a pitch of a usual size it's 99% worn after those hours. A square is replaced if last season's damage and this season's wear come to 100%. "Paid for twice" counts the squares to replace that were new last summer.

The patterns of wear and the starting rates are estimates, so tune the rates against a real bill.

## If the plan can't be saved
If the program ends with changes that it can't save, whether by quitting, a signal or a closed terminal, it writes the whole plan to a rescue file, and gives that file's name on standard error. For `club.json`, that's `club.json.unsaved-1`, or the lowest number that's free. A rescue file opens like any plan. If it can't be written either, the plan is printed.

The same happens if you've made a change and the file has since been deleted, cut short or replaced. The program then says whether the file is missing or has changed, and leaves it as it is.

## Limits
**Changes that aren't questioned**
- Making the field smaller drops whatever was drawn outside it, with no warning. Making it larger again doesn't bring that back.
- `X` removes the layout that's showing, and doesn't ask first.

`u` undoes either of those, but only until you quit.

**Files**
- Unsaved work is lost if both the plan's folder and the terminal go, as when a stick is unplugged and the window is closed, since there's then nowhere to write or print it.
- After a signal, the program has two minutes to finish the keys that it has begun on. Then it's stopped, with no last save.
- A rescue file gets the default permissions, and not those of the plan, so others may be able to read it.
- Stet's library does the writing. It follows a name that's a link, and goes by way of a hidden file, `.NAME.….saving~`, which a crash may leave behind. It may miss a change that another program makes at the very moment of a save.
- Nothing holds the program to its own files as it runs. package.stet allows `anything`, because a limit there can't name a file beside an argument.

**Large fields and late seasons**
- The example's outlook opens at once. On the largest field, of 1,000 by 1,000 m with 234 pitches, it takes about 3 seconds for five seasons and 6 for ten, and the screen waits meanwhile. `--outlook` takes that long for each layout. An ordinary key takes about a third of a second there.
- The last season is 9223372036854775807. It can't be ended, and an outlook that would go past it is refused, in which case `--outlook` exits with 1. Such a plan still opens and prints.

**Keys that are typed ahead**
- Keys that you press while the program is busy do what they'd do had you waited, except in the moment before the screen first opens. Then it can't tell Esc and another key from Alt with that key, or from a key such as Home. It drops those, and every key that's waiting behind them, and says so. Arrows are kept.

## What's proved
`stet prove` proves these of the program's calculations, and of the steps that change or save a plan. The proofs are about calls that finish. They don't rule out a panic, or running out of memory, and they rely on the claims of Stet's standard library, such as those for JSON and sorting.

**Safety**
- In every layout, even one that was read from an edited file, two pitches that are in use in the same minute never overlap, and neither is in the other's margin.
- No pitch or margin covers a fence or a path, or leaves the field.
- A pitch and its margin are only put down clear of both posts, and a post is only moved to where it's clear in every layout.
- No change puts a post in a pitch's way. A plan that was saved like that still opens. A copy of that layout has the post in the way too, and undo can put the pitch back on it.
- The search for room for a new pitch finds a place that keeps those rules, if there's one either way round.

**The bill**
- A square's wear is last season's damage plus the wear from each pitch on it.
- The bill is the price times the number of worn-out squares, each counted once. A square with no booked pitch on it is only charged if it's already 100% worn.
- "Paid for twice" is the number of those squares that are new turf. Straight after a season has ended, they're just the ones that are on both seasons' bills, wherever the pitches are moved.

**Shifts**
- Each suggested shift is allowed, and making it lowers the bill by just the saving that was quoted.
- Of the shifts that the program chooses from for that pitch, it's the allowed one that saves the most. A tie goes to the shortest, then the furthest north, and then the furthest west.
- No shift is suggested for a fixed pitch.
- The list has at most one shift for each pitch, with the largest saving first. A free pitch that could save anything by one of those shifts is only left out for nine that save at least as much.

**The outlook**
- Each course has the club's number of seasons, starting from the plan as it stands. Each season's bill is the right one for where the pitches then are, and the next season starts from what ending that one leaves.
- Staying put moves nothing. In shifting, each pitch in turn, by its number, makes the best of the same shifts, or none if none of them lowers the bill, and nothing else changes.
- Each of those shifts could be put down by hand when its turn comes. A pitch that was saved with a post in its way may stay there.
- It's refused if it would go past the last season, and for no other reason.
- A fixed pitch is just as it was in every season.
- A course's total is the sum of its bills, and the dearest season is the earliest that costs the most.

**Changing the plan**
- Ending a season wears the field by the layout that's showing. Just the squares on its bill become new turf. Other grass keeps its wear, less the club's regrowth and rounded down, so none starts the next season worn out. Fences, paths, layouts, posts and rates stay as they were. Only the last season can't be ended, and trying changes nothing.
- Changing or removing one layout leaves the ground and the other layouts alone. Only `b` changes the other layouts' pitches.
- Drawing damage, fresh grass or new turf leaves every fence and path as it was, and `x` leaves all turf as it was.
- A new pitch is offered a name that no pitch in any layout has.
- A resized field keeps every square that's still inside it.

**Carrying bookings**
- Every pitch of that name in the other layouts ends up with the selected pitch's bookings. One that had them already, in any order, is left as it was.
- Only those pitches' bookings change. No pitch is moved, added or removed, and the same layout and pitch stay selected.
- It's refused if two pitches that are in use at once would overlap, or one would be in the other's margin, and then nothing changes. Nothing else stops it, not even a post in the way.
- The outcome from which the message is written is right. It's how many layouts changed, that no other layout has the name, or that they already have the bookings.
- If it changes anything, one undo brings back the whole plan as it was. Otherwise it adds no step to undo.

**Tapes**
- Each length runs from its post to the corner of the pitch's lines, rounded to the nearest centimetre, and the corner is on the side that's given. The diagonal and the distance between the posts are right to the nearest centimetre too.
- Before they're rounded, the two lengths and the side fit only one place.

**The file**
- The program reads and writes only the file that it was given, and creates only that and its rescue files, such as `club.json.unsaved-1`. `--print` and `--outlook` write no file.
- The text that's written for a plan reads back as the same plan.
- A file that can't be read as a plan isn't opened, so it's never saved over.
- A save only replaces what this run has read or tried to write, and a write that fails is never taken for a save.
- Switching layouts doesn't count as a change to the plan.
- When the last save is told that the plan has changed, it also reads the file again, to see that it holds what this run last read or wrote. If the save or that check fails, it writes a rescue file, or else falls back on printing.
- A rescue writes the whole plan, and never to a name that's taken.

## What's only tested
`stet test --scripts` tests these, but they aren't proved.

**The figures**
- A pattern puts the right wear on each square, and turf gives out at just the wear that it should.
- For `s` and for the outlook, the shifts to choose from are all the moves of up to 5 m each way, and each moves the pitch the way that it says.
- The rounded tapes meet within 5 cm of the corner, or else it's marked `*`.

**The keys**
- Each key, `b` included, takes the proved step on the right pitch and keeps the result.
- Keys do the same while the program is busy, so none makes a shift once its page has been left.
- Undo takes back the other kinds of change as it does `b`'s, one at a time.
- Drawing changes the right squares, and `x` gives the right area.
- The forms read what's typed, including a booking's hours, and a new pitch is offered the right number.
- Enter makes the shifts that the outlook lists, and playing a course by the keys gives its bills.

**What's shown**
- On the screen, in the report and on the outlook's page and table, each figure and each post that's in the way is shown in its place.
- `b`'s message has the right words, and its refusal names the right pitches.

**Saving**
- The plan is saved straight after each change, on quitting and on a signal, and a plan with no changes isn't written again.
- A save goes through, and leaves a whole plan on the disk. The tests include a failing disk, a crash or a power cut in the middle of a save, two people with the same file open, a closed terminal, and a start with no terminal.
- Every change is noted, and every way of ending goes through the last save.
- A rescue takes the lowest free number, and what's printed if it fails is the whole plan.

**Size**
- The program works on the largest field, of 1,000 by 1,000 m with 234 pitches.

## What's checked as it runs
- One pitch's own bookings can't overlap. That's checked when they're typed, when a file is read, and on every call that puts a pitch down. Given those checks, it's proved of every plan.
- Indexes, ranges and sums that the compiler couldn't prove safe are checked, and panic if they're wrong. On the screen, a panic undoes the key that caused it.
