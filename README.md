# The Perfectly Average Club

Outlier removal, staged as a nightclub. A list of named numbers stands on a dance floor between two
velvet ropes. The bouncer removes everyone who is outside, the ropes are set again, and someone new
looks unusual. Three rooms do this with three definitions, so a class can see who survives which.

| Room | Its ropes, at first | Where |
|-|-|-|
| Mean Room | mean ± 2 SD | SD is the sample standard deviation, which divides by n − 1 |
| Median Lounge | median ± 3 MAD | MAD is the median distance from the median, with no scaling |
| Quartile Cellar | quartiles ± 1.5 IQR | The quartiles are the medians of the two halves. The middle guest of an odd crowd is in neither |

It's written in Stet. Stet's pages are experimental, and this one has only been tried in Chromium.

## Using it

- Pick a made-up sample, or press **Enter your own** and type or paste one guest on each line.
- Play the night or step through it, and look into the other rooms as it goes. A slider sets each
  room's multiple, from 1 to 5.
- At closing time the three evenings unfold into terraces, above a table of every guest's fate.
- Drag a guest along the floor, or follow one and type a number, to see what would change. That
  doesn't alter the saved list, but a copied link and the CSV file have the numbers as they stand.

A list has 1 to 200 guests. Its numbers can have 9 decimals, and 12 digits once they're all written
with as many decimals. A line that can't be read is named, and never skipped or rounded. Your list
is kept in your browser. A link carries its list after the `#`, which isn't sent to the server.

    stet run --watch                    # serves it on this computer, with Node 22.15 or later
    stet prove --thorough
    stet test --thorough --scripts      # some of the tests need Chromium
    stet release                        # writes the site to site/dist

## The rules that it keeps

These are **proved**, for every list and every multiple in each room:

- Everyone outside the ropes leaves together, and nobody else does. The next ropes are set by just
  those who are left, and nobody comes back.
- The order of the list never matters. Any order gives the same crowds and the same ropes.
- The evening stops at the first round that removes nobody. It always gets there, with no overflow.
- Those inside and those outside add up to the original list, with nobody lost or counted twice.
- No round empties a room, and nobody is thrown out from between two guests who stay.
- A guest whom the arithmetic puts exactly on a rope stays for that round. The arithmetic is in
  whole numbers, so nothing is rounded.

These are only **tested**:

- That the ropes are where the formulas above put them, and so who is exactly on one. They're
  compared with answers worked by hand, and with a separate textbook version on generated lists.
- Reading a list, and saving, sharing and downloading one.
- All that's drawn or printed: the floor, the terraces, the narration, the figures and the table.
  The proofs cover the functions that say who is where, and not the drawing of their answers.
- Playback, dragging, and fitting a phone. Nothing tests the animations, or a real screen reader.

## Choices that the brief left open

- The ropes usually tighten, but they're set afresh each round, so one can move outward.
- If the spread is zero, both ropes are on one spot and only those on it stay. A lone guest stays.
- The multiple can't go below 1, where a room could throw everyone out.
- A printed rope is rounded inward if it would otherwise seem to admit a value that it shuts out.
- When the room that you're watching closes, its neighbors skip to their own ends.

## The code

It's all in site/src. `ropes`, `evening` and `night` have the rules and their proofs, and
`numbers` and `guest_list` read a list. `scene`, `terrace_plan` and `words` work out what to show,
as plain functions. `club`, `clock`, `lists` and `drag` hold the state, and `app` leads to the views.

It uses Stet's look, icons, tabs, dialog, toasts, tooltips and data table. It leaves out these parts:

- combobox, since a plain select already finds a name by typing, in a list of at most 200.
- shortcuts, since the few commands are all buttons that the keyboard reaches.
- zoomable, since the floor's view has to follow the ropes, and dragging moves a guest.
- undo, since a what-if is never saved and one button puts everyone back.
