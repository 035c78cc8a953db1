# Club Ground Pitch Planner

A full-screen terminal program that fits full-size and junior soccer pitches onto one field. It adds each pitch's wear to last season's damage, prices the turf that will need replacing, suggests small shifts that cost less, gives an outlook over the coming seasons, and prints tape measurements from two fixed posts.

    stet build
    tmp/main club.json            # plan on the screen; the file is created, and saved as you go
    tmp/main club.json --print    # each layout's cost and tape measurements
    tmp/main club.json --outlook  # each layout's costs over the coming seasons

It's laid out for a terminal of 80 by 24 or more. Press `?` for all the keys.

Keys that you press while it's busy do what they'd do had you waited. The one limit is the moment before the screen first opens, when it can't tell Esc and another key from Alt with that key, or from a key such as Home. It drops those, and every key that's waiting behind them, and says so. Arrows are kept.

If it ends with changes that it can't save, whether by quitting, a signal or a closed terminal, it writes the whole plan to `club.json.unsaved-1`, or the lowest number that's free, and gives that name on standard error. The new file opens like any plan. If that can't be written either, the plan is printed. It does the same if you've made a change and the file has since been deleted, cut short or replaced. It then says whether the file is missing or has changed, and leaves it as it is.

## A year with it
1. `c` sets the size of the field, the two posts, the price of turf, how fast it wears and how many seasons the outlook covers.
2. `d` draws fences, paths and last season's damage. Damage and fresh grass are swept over fences and paths, and `x` takes out one that was drawn by mistake.
3. `a` adds a pitch, with its bookings, pattern of wear and safety margin. The arrows move it, `t` turns it and Enter puts it down.
4. `n` copies the layout, so that you can try another, and `s` suggests shifts. `f` fixes a pitch that can't move every year, or frees it. When a team's times change, edit its pitch with `e`, and `b` carries them to the other layouts.
5. `o` gives the outlook, and Enter there makes this season's shifts.
6. `p` compares the layouts' costs, and gives the measurements for marking out.
7. `E` ends the season. Worn-out turf is replaced, and the other wear becomes next season's damage.

Bookings are on the 24-hour clock, as in `Tue 18-19:30, Sat 14-16`. One that starts from 1 to 7 is refused unless it has a zero, so write `Sat 14-16` for the afternoon, or `Sat 02-04` for the night. Other hours aren't questioned: `8-10` always means the morning.

`b` gives the selected pitch's bookings to every pitch of exactly that name in the other layouts, in place of those that they had, as one step to undo. If that would put two games on the same grass in any layout, it says where, and changes none. Move or rebook a pitch there, and try again.

To try it on a club with four pitches:

    cp examples/club.json tmp/club.json
    tmp/main tmp/club.json

Press `E` and `y` to play a season, and the next bill is 16,012.50. Press `n`, `s` and then `1` three times, and it falls to 11,712.50. Esc and `p` compare the two.

## The outlook
It plays the layout that's showing for five seasons, or any number from 1 to 10, at today's price, rates and bookings. It compares two courses:
- **Staying put:** no pitch moves.
- **Shifting:** before each season, each pitch that isn't fixed makes the shift that `s` would then choose for it, in the order of their numbers.

On the example club, they cost 61,337.50 and 41,812.50. Shifting looks only one season ahead at a time, so it may cost more overall.

The last season is 9223372036854775807. It can't be ended, and an outlook that would go past it is refused, in which case `--outlook` exits with 1. Such a plan still opens and prints.

The example's page opens at once. On the largest field, of 1,000 by 1,000 m with 234 pitches, it takes about 3 seconds for five seasons and 6 for ten, and the screen waits meanwhile. `--outlook` takes that long for each layout.

## How the bill is estimated
The field is made of 1 m squares. The middle of a goal line lasts 120 hours of matches, unless you set another figure, and a pitch's pattern says how much more slowly each square wears. The busiest square is half a metre from there, so on a pitch of a usual size it's 99% worn after those hours. A square is replaced if last season's damage and this season's wear come to 100%. "Paid for twice" counts the squares to replace that were new last summer.

## What's proved
**Safety**
- In every layout, even one that was read from an edited file, two pitches that are in use in the same minute never overlap, and neither is in the other's margin.
- No pitch or margin covers a fence or a path, or leaves the field.
- A pitch and its margin are only put down clear of both posts, and a post is only moved to where it's clear in every layout.
- No change puts a post in a pitch's way. A plan that was saved like that still opens. A copy of that layout has the post in the way too, and undo can put the pitch back on it.
- The search for room for a new pitch finds a place that keeps those rules, if there's one either way round.

**The bill**
- A square's wear is last season's damage plus the wear from each pitch on it. How much a pattern puts on each square, and the exact wear at which turf gives out, are only tested.
- The bill is the price times the number of worn-out squares, each counted once. A square with no booked pitch on it is only charged if it's already 100% worn.
- "Paid for twice" is the number of those squares that are new turf. Straight after a season has ended, they're just the ones that are on both seasons' bills, wherever the pitches are moved.

**Shifts**
- Each suggested shift is allowed, and making it lowers the bill by just the saving that was quoted.
- It saves the most of that pitch's allowed shifts. A tie goes to the shortest, then the furthest north, and then the furthest west.
- No shift is suggested for a fixed pitch.
- The list has at most one shift for each pitch, with the largest saving first. A free pitch that could save anything is only left out for nine that save at least as much.

Here and in the outlook, it's only tested that the shifts to choose from are all the moves of up to 5 m each way, and that each moves the pitch the way that it says.

**The outlook**
- Each course has the club's number of seasons, starting from the plan as it stands. Each season's bill is the right one for where the pitches then are, and the next season starts from what ending that one leaves.
- Staying put moves nothing. In shifting, each pitch in turn, by its number, makes its best shift, or none if no shift lowers the bill, and nothing else changes.
- Each of those shifts could be put down by hand when its turn comes. A pitch that was saved with a post in its way may stay there.
- It's refused if it would go past the last season, and for no other reason.
- A fixed pitch is just as it was in every season.
- A course's total is the sum of its bills, and the dearest season is the earliest that costs the most.

**Changing the plan**
- Ending a season wears the field by the layout that's showing. Just the squares on its bill become new turf. Other grass keeps its wear, less the club's regrowth and rounded down, so none starts the next season worn out. Fences, paths, layouts, posts and rates stay as they were. Only the last season can't be ended, and trying changes nothing.
- Changing or removing one layout leaves the ground and the other layouts alone. Only `b` changes the other layouts' pitches.
- Drawing damage, fresh grass or new turf leaves every fence and path as it was, and `x` leaves all turf as it was. Which squares they do change, and the area that `x` gives, are only tested.
- A new pitch is offered a name that no pitch in any layout has. Which number it gets is only tested.
- A resized field keeps every square that's still inside it.

**Carrying bookings**
- Every pitch of that name in the other layouts ends up with the selected pitch's bookings. One that had them already, in any order, is left as it was.
- Only those pitches' bookings change. No pitch is moved, added or removed, and the same layout and pitch stay selected.
- It's refused if two pitches that are in use at once would overlap, or one would be in the other's margin, and then nothing changes. Nothing else stops it, not even a post in the way.
- The outcome is right: how many layouts changed, that no other layout has the name, or that they already have the bookings. The message's words, and the pitches that a refusal names, are only tested.
- If it changes anything, one undo brings back the whole plan as it was. Otherwise it adds no step to undo.

**Tapes**
- Each length runs from its post to the corner of the pitch's lines, rounded to the nearest centimetre, and the corner is on the side that's given. The diagonal and the distance between the posts are right to the nearest centimetre too.
- Before they're rounded, the two lengths and the side fit only one place. It's only tested that the rounded ones meet within 5 cm of the corner, or else that it's marked `*`.

**The file**
- The program reads and writes only the file that it was given, and creates only that and its rescue files, such as `club.json.unsaved-1`. `--print` and `--outlook` write nothing.
- The text that's written for a plan reads back as the same plan.
- A file that can't be read as a plan isn't opened, so it's never saved over.
- A save only replaces what this run has read or tried to write, and a write that fails is never taken for a save. That a save goes through, and what the disk does with it, are only tested.
- Switching layouts doesn't count as a change to the plan. That a plan with no changes isn't written again is only tested.
- The last step of a run that has made a change saves the plan, and reads the file again to see that it holds what this run last read or wrote. If either fails, the plan is rescued or printed. That every change is noted, and that every way of ending takes that step, are only tested.
- A rescue writes the whole plan, and never to a name that's taken. That it takes the lowest free number, and that what's printed if it fails is the whole plan, are only tested.

Stet's library does the writing. It follows a name that's a link, and goes by way of a hidden file, `.NAME.….saving~`, which a crash may leave behind. It may miss a change that another program makes at the very moment of a save. Nothing holds the program to its own files as it runs: package.stet allows `anything`, because a limit there can't name a file beside an argument.

The proofs are about calls that finish. They don't rule out a panic, or running out of memory, and they rely on the claims of Stet's standard library, such as those for JSON and sorting.

## What's checked as it runs
- That one pitch's own bookings don't overlap is checked when they're typed, when a file is read, and on every call that puts a pitch down. Given those checks, it's proved of every plan.
- Indexes, ranges and sums that the compiler couldn't prove safe are checked, and panic if they're wrong. On the screen, a panic undoes the key that caused it.

## What's only tested
The proofs stop at the figures, so these are only tested:
- That each key, `b` included, takes the proved step on the right pitch and keeps the result.
- That keys do the same while the program is busy, and so that none makes a shift once its page has been left.
- Undo, except straight after `b`.
- The forms, including how a booking's hours are read.
- The screen, the report and the outlook's page and table: that each figure, and each post that's in the way, is shown in its place.
- That Enter makes the shifts that the outlook lists, and that playing a course by the keys gives its bills.
- When the plan is saved: straight after each change, on quitting and on a signal. Those tests include a failing disk, a crash or a power cut in the middle of a save, two people with the same file open, a closed terminal, and a start with no terminal.
- The largest field, of 1,000 by 1,000 m. With 234 pitches on it, a key takes about a third of a second, and the outlook as long as it says above.
