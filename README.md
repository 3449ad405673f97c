# The Perfectly Average Club

This is a web page that shows a statistics class what removing outliers does to a list of numbers.
The class enters its heights, its commutes or any other named numbers, and they stand on a dance
floor between two velvet ropes. The bouncer removes everyone who is outside, the ropes are set
again, and someone new looks unusual. Three rooms do this with three definitions, so the class can
see who survives which.

## Starting it

You need Stet, which the page is written in, and Node 22.15 or later. Run this in the project's
folder, and open the address that it prints.

    stet run --watch

The page opens on one of four made-up samples. Stet's pages are experimental, and this one has only
been tried in Chromium.

## An example

1. Press **Enter your own**, and paste these lines under "Names and numbers".

   ```
   Ada 10
   Ben 11
   Cleo 12
   Dev 13
   Elif 14
   Finn 15
   Gus 16
   Hana 21
   Ivo 60
   ```

2. Press **Open the doors**. You're in the Mean Room, where the ropes stand at −12.23 and 50.46.
   Only Ivo is outside them.
3. Press **Step forward** (the › button) twice. Ivo leaves, and the ropes move to 7.07 and 20.93.
   Now Hana is outside them.
4. Press it twice more. Hana leaves, and the ropes move to 8.68 and 17.32. Nobody is outside them,
   so it's closing time.
5. Scroll down. The three rooms' evenings have unfolded into terraces, which show when each guest
   was shown the door. Under them is a table of every guest's fate, which begins like this.

   | Guest | Value | Mean Room | Median Lounge | Quartile Cellar |
   |-|-|-|-|-|
   | Ivo | 60 | Out in round 1 | Out in round 1 | Out in round 1 |
   | Hana | 21 | Out in round 2 | Out in round 1 | Stayed |

   Just above the table, the guests are put in three groups. "Average in every room" has 7 (78%),
   "It depends who's asking" has Hana (11%), and "Unusual in every room" has Ivo (11%).

From there you can replay the night, look into another room, move its ropes with the slider, or drag
a guest to see what would change. The editor also takes a whole survey sheet.

## What is proved and what is only tested

The rules below that are listed as **proved** hold for every list, and every multiple in each room.
They cover who leaves and when, that nobody is lost or counted twice, the percentages, typed
what-ifs and a survey's questions. **Every other rule is only tested.** That includes the name and
number that are read from a line or a cell, the printed figures, the drawings, links, and what's
saved.

The proofs end at the answers of plain functions, before any view. They say nothing about a position
on the screen, and it's only tested that the page gives them the right list, multiples and step, and
shows their answers. Only making a night is proved never to panic. The other claims are about calls
that return. What those ask of the page is checked at run time, such as one multiple for each room
and a step that isn't negative.

The compiler also checks that the page's code sends no request and draws no link, and that just two
small functions can change its address. It checks that only the editor saves anything, so a what-if
or a link can't overwrite your list by itself.

Nothing tests the animations, or a real screen reader.

## The page's rules

### The ropes and the night

| Room | Its ropes, at first | What that means |
|-|-|-|
| Mean Room | mean ± 2 SD | SD is the sample standard deviation, which divides by n − 1. |
| Median Lounge | median ± 3 MAD | MAD is the median distance from the median, with no scaling. |
| Quartile Cellar | quartiles ± 1.5 IQR | The quartiles are the medians of the two halves. The middle guest of an odd crowd is in neither. |

A slider sets each room's multiple, from 1 to 5. Below 1, a room could throw everyone out. The ropes
usually tighten, but they're set afresh each round, so one can move outward. If the spread is zero,
both ropes are on one spot and only those on it stay, as a lone guest does. When the room that
you're watching closes, its neighbors skip to their own ends.

These rules are **proved**:

- Each room's night has the list and the multiple that it was given.
- Every number is inside, on a rope or outside exactly as the formulas say. The proof uses a
  separate copy of them in exact fractions, called `textbook`.
- Everyone outside the ropes leaves together, and nobody else does, so a guest who is exactly on a
  rope stays for that round. The next ropes are set by just those who are counted as inside, and
  nobody comes back.
- No round empties a room, and nobody is thrown out from between two guests who stay. The Median
  Lounge and the Quartile Cellar never throw out a guest in the middle of the crowd.
- For the same crowd, a larger multiple never shuts out someone whom a smaller one admits.
- The order of the list never matters. Any order gives the same crowds and the same ropes.
- Each round is played in turn. Closing time comes at the first round that removes nobody, and at no
  other. The evening always gets there, with no overflow.
- At every step, those inside and those outside add up to the original list, with nobody lost or
  counted twice. A round's leavers are just those who go from one to the other.

### Lists

A list has 1 to 200 guests, with one on each line. Its numbers can have 9 decimals, and 12 digits
once they're all written with as many decimals. Zeros at the end of a number's decimals are dropped.
A line that can't be read, or whose number would have to be rounded, is named and keeps the doors
shut.

These rules are **proved**:

- No line is skipped. A list that's accepted has as many guests as it has lines that aren't blank.
- Writing a number with as many decimals as the rest of its list never changes or rounds it.

### How a line is read

The last word is the guest's number, and what comes before it is the name. A *mark* is a tab, comma,
semicolon, colon or equals sign that separates things, which a comma or a colon between two digits
doesn't. Marks divide a line into cells, and marks and spaces divide it into words. A word is
*numeric* if it has a digit with no letter before it, as `5`, `5ft` and `#3` do and `R2D2` doesn't.

In a typed line, a hyphen with a space on each side, straight after the name, is only a dash. It
isn't a mark or a minus sign, and it's left out of the name.

A line is refused if its last word isn't a number, or else for the first of these reasons that
applies. The page writes a link's lines itself, so they're held to fewer rules. A link opens with
the names and numbers that it was made with, even if the editor would refuse those lines.

| The reason | For example | In a link too |
|-|-|-|
| A comma in the number could end the name instead. | `Ann 1,200` | Yes |
| The name ends in a number that follows a tab, a semicolon or any comma. | `Ann, 170, 65` | Yes |
| The name is just a row of numbers. | `12 15 18` | Yes |
| The line ends in a tab, and the number doesn't stand alone after another tab. | `Student 7` and a tab | Yes |
| The number shares a later cell with another digit. | `Lee, R2D2 96` | Yes |
| The number is in a later cell that begins with a loose minus sign. | `Ann, - 5` | Yes |
| The name has several cells, and one is a number, even one such as `1,75` that couldn't be read. | `Ann, 170, F, 65` | No |
| The name is only a minus sign, and no mark sets the number off from it. | `- 5` | No |
| The name has a numeric word, and no mark sets the number off from it. | `Ann 5 ft 10`, or `Flat 2 30`, though `Flat 2, 30` is read | No |

### Survey sheets

**Cells.** The first line that isn't blank has the headings, even if it has only commas. Tabs divide
cells if that line has one, and otherwise commas do. A cell that begins with a double quote runs to
its closing quote, and may hold dividers, doubled quotes and line breaks. A line break becomes a
space, and cells are trimmed, outside their quotes too. Rows with nothing in them are ignored, and a
short row ends in empty cells. A sheet has 1 to 200 rows, and up to 30 columns.

**Bad rows.** A sheet is refused, by the line where the row starts, if a row has more cells than
headings, a badly closed quote, or an opening quote that stands alone. A quote *stands alone* if
only spaces, of any kind, come between it and the next divider or the end of its line. It's likely
to be a ditto mark, so the page asks you to write out what it stands for. This means that a quoted
cell can't begin with a divider or a line break.

**Names.** You pick the column of names, or none. At first it's the first heading that contains
"name", in any case. A nameless fifth row is "Guest 5" in every question. Rows that share a name are
different people.

**Questions.** A heading gives a title and, in final round brackets, a unit. An empty title is
"Column 3". An answer is a number as a list has it, perhaps followed by that unit, in any case, with
or without a space. Nothing else is converted or guessed, and a number that's too long by itself,
such as a 13-digit id, isn't an answer. Every column with an answer, other than the names, is
offered as a question, and is ticked at first. One whose answers don't fit together in 12 digits
can't be ticked. The doors need a ticked question.

**Picks.** Columns that share a heading are matched in order, from the left. A pick of no names
turns down the first heading that then contains "name". A new heading starts afresh, and so do the
names if their column is gone. A look at **A list** changes no pick, even across a reload, and nor
does copying in a list. A copy of the saved survey has the picks that it was saved with.

**On the floor.** The first ticked question opens, also after a reload. Switching questions starts
the night over and drops what-ifs. It keeps the room, the multiples and, if they answered, the
followed guest. Someone without an answer *didn't come in*. They set no ropes, and are listed with
what they wrote.

**Average at everything.** With two or more questions, the results have a table of each person's
fate in each question, in the watched room. It follows the multiples and any what-if. Three groups
are counted and named: those who stayed in every question, those shown the door at least once, and
the rest.

These rules are **proved**:

- A pick follows its heading, wherever that column now stands. Under new headings, a column is
  unticked just if it was before, the names stay with their column, and a pick of no names stays
  with the one that it turned down. Which column that is, and that the editor keeps the picks and
  hands them on, are only tested.
- Each question takes every row's cell from its own column, which is never the column of names.
- A question's guests are just the rows that answered, each with that row's name and exactly that
  number. It has as many decimals as its most precise answer. Reading the cells, the names, the
  units and the answers is only tested.
- At every step, each row is exactly one of inside, outside or didn't come in.
- A row's fate is "Didn't come in" just when it has no answer, and otherwise the one that the night
  gives.
- The three groups add up to the rows, and each row is in the right one for its fates. That those
  fates come from the watched room, with any what-if, is only tested.

### What-ifs

Drag a guest along the floor, or follow one and type a number, to see what would change. A typed
number may have more decimals than the list. Everyone is then written with as many, and a drag moves
in that finer place too, but only while some guest's number needs them. If a number is turned down,
the page says which limit it passed, and changes nothing. Putting everyone back gives the list as it
was entered, with its own decimals.

These rules are **proved**, once the number has been read from the field:

- A typed what-if gives that guest exactly that number, and leaves the other names and numbers as
  they were. It keeps the entered list's decimals whenever they can hold it.
- A number is turned down only if the list can't then be written in 12 digits and 9 decimals.

### The floor and the results

The floor closes in on the crowd. At each spotlight and at closing time, once things have stopped
moving, the round's ropes and the guests still inside are all in view, and span at least a third of
the number line. But the view is never narrower than four of the list's last decimal place. When the
night is played or stepped forward, the ropes first move from their old places, and then the view
follows. It holds still during a drag.

Once things have stopped moving, both ropes' plaques can be read in full, with the lower on the
left, however close the ropes are to each other or to an edge. Each number on a number line, under
the floor or the terraces, is shown whole, or left off if it doesn't fit.

A figure is printed with two more decimals than the list has, unless it's exact with fewer. A half
is rounded away from zero. But a rope is rounded inward if it would otherwise seem to admit a value
that it shuts out.

The terraces name every leaver of a round that has six or fewer. A larger round names those who fit
on one line, and says how many are unnamed. No name covers a guest or other text, and one is cut
short only if it's wider than the drawing. Arrows mark a slab that runs off the edge.

In the narration, and in the groups under "Who survives which definition", a name that has a comma
is put in quotation marks, unless the whole name is in them already. Those may be single or double,
straight or curly, or « ».

These rules are **proved** of what's handed to the drawings and the table:

- The floor has every guest once, with the standing that the night gives them.
- The terraces have every guest once: at the round in which they left, or else on the roof.
- Laying out a small round's names gives each leaver one label. That "small" means six or fewer,
  that the labels reach the terraces, and their words and places are only tested.
- The three groups under "Who survives which definition" add up to the list, and each guest is in
  the right one.
- The table has one row for each guest. The fates that it prints are only tested.

### Percentages

A whole percentage stands beside these counts, and follows whatever they follow. The narration, the
doors, the tables, the CSV file and links have none.

| Count | As a share of |
|-|-|
| The head count under the floor, and those who stayed on each room's terraces | the guests |
| The three groups under "Who survives which definition" | the guests |
| A survey's turnout, and the three groups under "Who is average at everything" | the rows |

Percentages that add up to 100 can't all be rounded to the nearest. The first one is, with a half
going up, so 7 of 8 is 88%, which leaves 12%. But 100% is kept for everyone, so 199 of 200 is 99%.
Of three groups, the first is rounded as it would be on the terraces, and the middle one takes up
the slack. So three equal groups have 33%, 34% and 33%. A larger group never has a smaller
percentage.

These rules are **proved**:

- Each percentage is less than one point from the exact share, and counts that add up to the whole
  have percentages that add up to 100. For three groups, that's proved of any three counts. That the
  page passes in each group's own count is only tested.
- At closing time, a room's share inside is the same under the floor as on its terraces.
- Under the floor, and in a turnout of up to 200 rows, 0% means nobody and 100% means everyone.

### Saving and sharing

One list or survey is kept in your browser when you open the doors, and an unfinished edit is kept
beside it. If a saved list or survey is now refused, it's still kept, and the page asks you to mend
it. Empty the editor's box, and you can copy in the saved one, or the list on the floor with its
title and unit.

A link carries its list after the `#`, which isn't sent to the server. A link, a copy of the floor
and the CSV file all have the numbers as they stand, with any what-if. The file begins with a
byte-order mark, which tells a spreadsheet that it's UTF-8.

For a survey, the CSV file has every row, in the sheet's order, for the question on the floor. A
link or a copy of the floor is an ordinary list of that question's guests. It has no other column,
and nobody who didn't come in.

A survey can have a name that a typed line can't, such as `Room 4, 12`. A link keeps it exactly. A
copy of the survey's floor puts it in quotation marks, and if that isn't enough, its marks become
spaces. That isn't done once the name has come through a link. It's then copied as it is, so the
editor refuses `Room 4, 12, 160`, and reads the name `Ben:` as `Ben`.

## Limits

The page warns of none of these. Most arise because it can't tell what was meant. Here ⇥ is a tab.

- **A heading can be taken for a guest.** In a list, `Name⇥Quiz 1` is a guest with 1, just as
  `Student 7` is Student with 7.
- **Part of an answer can be taken for the name.** `Ann 170, Bo: 180` is "Ann 170, Bo" with 180.
  `Ann, 5 ft, 10` has 10, and `Di⇥170 cm⇥65` has 65.
- **A minus sign that stands apart can be lost.** `Ann - 5` and `Ann -$ 5` are positive. So is
  `Cy − 5`, with a true minus sign, which is "Cy −" with 5.
- **A sheet's first row is always its headings.** If you leave them out, the first person is lost,
  and their `160` becomes the name of a question.
- **A comma that isn't quoted shifts a short row's answers.** Under `Name,Height,Commute`, the row
  `Hana,1,700` has a height of 1 and a commute of 700.
- **A decimal comma before three digits is read as thousands.** In a sheet with tabs, `1,750` under
  `Height (m)` is 1,750 m, while someone who wrote `1,68` didn't come in.
- **A currency or percent sign isn't checked against the unit.** There, `€5` and `5%` are both 5 m.
- **Semicolons don't divide a sheet's cells.** Under `Name;Height, m`, the row `Ada;1,68` is "Ada;1"
  with 68.
- **A saved list that's replaced can't be got back.** Opening the doors on another list or survey
  replaces it without asking.
- **A group with someone in it can show 0%.** That can happen to a second or third group of one, in
  a list of over 100.
- **A right-to-left name moves the minus sign.** Where a tag has such a name and the number −15, it
  shows `15−`.
- **A much wider font could clip a very long number.** The layout allows 7 pixels a character and a
  margin.

## Working on it

    stet prove --thorough               # proves the claims
    stet test --thorough --scripts      # runs the tests, some of which need Chromium
    stet release                        # writes the site to site/dist

### The code

It's all in site/src. The rules are plain functions, with their claims beside them, and the longer
lemmas are in proofs/.

| Files | What they do |
|-|-|
| `ropes`, `evening`, `night` | They work out who leaves, and when. |
| `guest_list`, `write_back` | They hold a list, change it for a what-if, and write it as lines again. |
| `numbers`, `guest_line`, `typed_list` | They read a number, a line and a whole typed list. |
| `grid`, `survey`, `question` | They read a survey sheet. |
| `form`, `admission`, `advice` | They hold what's in the editor, decide whether the doors can open, and say why. |
| `invitation` | It packs a list into a link, and unpacks it. |
| `scene`, `tags`, `axis`, `terrace_plan`, `terrace_names`, `terrace_scale`, `widths` | They lay out the drawings. |
| `comparison`, `fates`, `shares`, `readings`, `words` | They work out the results, the figures and the narration. |
| `club`, `clock`, `lists`, `drag` | They hold the state. |
| `app` | It leads to the views. |

`textbook`, the spec functions and the tests' models must share no code with what they check,
however alike they look. The tests' shared steps are in helpers.tests, and their generated lists are
in made_up.tests.

The page uses Stet's look, icons, tabs, dialog, toasts, tooltips and data table. It leaves out these
parts:

- It has no combobox, since a plain select already finds a name by typing, in a list of at most 200.
- It has no menus, since a question is plain text, and a phone has its own picker for a plain
  select.
- It has no shortcuts, since the few commands are all buttons that the keyboard reaches.
- It has no zoomable, since the floor's view has to follow the ropes, and dragging moves a guest.
- It has no undo, since a what-if is never saved and one button puts everyone back.

### How the rest is tested

- **The formulas.** That `textbook` means what the table of rooms says is only tested. The ropes are
  compared with answers worked by hand, and with a separate floating-point version on generated
  lists, of up to 200 guests and stretched to 12 digits. Each printed mean, median, quartile, spread
  and rope is compared with the formulas in whole numbers.
- **Lines.** Every mix of each kind of word and separator is tried, for names of up to three words.
- **Sheets.** Every text of six letters, spaces, dividers, quotes and line breaks is compared with a
  separate reader. Generated sheets with ditto marks and quoted cells either keep everyone's row or
  are refused. On generated answers, a question's list is the one that typing them would give.
- **Picks.** Random pastes, picks, reloads and looks at **A list** are compared with a separate
  model.
- **Links and copies.** Generated names and numbers are read back, before and after what-ifs. A
  survey's link is the same whatever the other columns hold, and whoever didn't come in.
- **The page.** Generated lists and sheets are played on it. Its guests, counts, percentages and a
  survey's table of fates are compared with the floating-point version.
- **Percentages.** Every way to split up to 200 people in two is compared with floating point, and
  every way to split them in three is checked for order.
- **The drawings.** Generated lists are laid out at both widths, with the ropes anywhere. Each guest
  has to be on the right side of the ropes, though with very long numbers only to a twentieth of a
  pixel, since drawings use floating point. The samples, some long names, some floors and the
  terraces of generated lists are also measured in Chromium.
- **Everything else** is tried on chosen cases. That includes the example above, saving, data from
  earlier versions, the CSV file, switching questions, quotation marks, playback, dragging and
  fitting a phone.
