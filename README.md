# The Perfectly Average Club

Outlier removal, staged as a nightclub. A list of named numbers stands on a dance floor between two
velvet ropes. The bouncer removes everyone who is outside, the ropes are set again, and someone new
looks unusual. Three rooms do this with three definitions, so a class can see who survives which.

| Room | Its ropes, at first | Where |
|-|-|-|
| Mean Room | mean ± 2 SD | SD is the sample standard deviation, which divides by n − 1 |
| Median Lounge | median ± 3 MAD | MAD is the median distance from the median, with no scaling |
| Quartile Cellar | quartiles ± 1.5 IQR | The quartiles are the medians of the two halves. The middle guest of an odd crowd is in neither |

It's written in Stet. Stet's pages are experimental, and this one has only been tried in Chromium.

## Using it

- Pick a made-up sample, or press **Enter your own**. Type or paste a list, with one guest on each
  line, or a whole survey sheet.
- Play the night or step through it, and look into the other rooms as it goes. A slider sets each
  room's multiple, from 1 to 5.
- At closing time the three evenings unfold into terraces, above a table of every guest's fate.
- Drag a guest along the floor, or follow one and type a number, to see what would change. That
  doesn't alter the saved list, but a copied link and the CSV file have the numbers as they stand.
- The CSV file begins with a byte-order mark, which tells a spreadsheet that it's UTF-8.

A list has 1 to 200 guests. Its numbers can have 9 decimals, and 12 digits once they're all written
with as many decimals. A line that can't be read is named, and never skipped or rounded. Zeros at
the end of a number's decimals are dropped.

A typed what-if may have more decimals than the list. It's taken exactly if the whole list still
fits those limits, and otherwise the page says which limit it passed, and changes nothing. Nobody
else's number changes, though all are written with as many decimals. Putting everyone back gives the
list as it was entered, with its own decimals.

The floor closes in on the crowd. At each spotlight and at closing time, once things have stopped
moving, the round's ropes and the guests still inside are all in view, and span at least a third of
the number line. But the view is never narrower than four of the list's last decimal place. When the
night is played or stepped forward, the ropes first move from their old places, and then the view
follows. It holds still during a drag.

Once things have stopped moving, both ropes' plaques can be read in full, with the lower on the left,
however close the ropes are to each other or to an edge. Each number on a number line, under the
floor or the terraces, is shown whole, or left off if it doesn't fit.

The terraces name every leaver of a round that has six or fewer. A larger round names those who fit
on one line, and says how many are unnamed. No name covers a guest or other text, and one is cut
short only if it's wider than the drawing. Arrows mark a slab that runs off the edge.

In the narration, and in the groups under "Who survives which definition", a name that has a comma
is put in quotation marks, unless the whole name is in them already. Those may be single or double,
straight or curly, or « ».

One list or survey is kept in your browser, and so is an unfinished edit. Empty the editor's box, and
you can copy in the saved list or the one on the floor, with its title and unit. A link carries its
list after the `#`, which isn't sent to the server.

    stet run --watch                    # serves it on this computer, with Node 22.15 or later
    stet prove --thorough
    stet test --thorough --scripts      # some of the tests need Chromium
    stet release                        # writes the site to site/dist

## Percentages

A whole percentage stands beside these counts, and follows whatever they follow. The narration, the
doors, the tables, the CSV file and links have none.

| Count | As a share of |
|-|-|
| The head count under the floor, and those who stayed on each room's terraces | the guests |
| The three groups under "Who survives which definition" | the guests |
| A survey's turnout, and the three groups under "Who is average at everything" | the rows |

Each is less than one point from the exact share. At closing time, a room's share inside is the same
under the floor as on its terraces.

Counts that add up to the whole have percentages that add up to 100, so they can't all be rounded to
the nearest. The first one is, with a half going up: 7 of 8 is 88%, which leaves 12%. But 100% is
kept for everyone, so 199 of 200 is 99%. Of three groups, the first is rounded as it would be on the
terraces, and the middle one takes up the slack. So three equal groups have 33%, 34% and 33%, and in
a list of over 100, a second or third group of one can have 0%.

## How a line is read

The last word is the guest's number, and what comes before it is the name. A *mark* is a tab, comma,
semicolon, colon or equals sign that separates things, which a comma or a colon between two digits
doesn't. Marks divide a line into cells, and marks and spaces divide it into words. A word is
*numeric* if it has a digit with no letter before it: `5`, `5ft` and `#3` are, and `R2D2` isn't.

- If the name has a numeric word, a mark must set the guest's number off from the name. So
  `Ann 5 ft 10` and `Flat 2 30` are refused, and `Flat 2, 30` is read.
- If the name has several cells and any of them is a number, as in `Ann, 170, F, 65`, the line is
  refused. That goes for a number such as `1,75` too, which couldn't be read.
- A hyphen with a space on each side, straight after the name, is only a dash. It isn't a mark or a
  minus sign, and it's left out of the name. `- 5` and `Ann, - 5` are refused.
- Also refused are a pasted row whose number is missing, a name that's just a row of numbers, a
  number that shares a later cell with another digit (`Lee, R2D2 96`), and a comma that could mean
  two things (`Ann 1,200`).

**The limit of these rules** is that they can't tell what was meant. `Student 7` is still Student
with 7, `Ann - 5` is positive, and `Ann, 5 ft, 10` is "Ann, 5 ft" with 10.

A saved list that these rules refuse is kept, and the page asks you to mend it. A link opens with the
names and numbers that it was made with, even if those lines would be refused in the editor.

## Survey sheets

**Cells.** The first line that isn't blank has the headings. Tabs divide cells if that line has one,
and otherwise commas do. A cell that begins with a double quote runs to its closing quote, and may
hold dividers, doubled quotes and line breaks. A line break becomes a space, and cells are trimmed.
Rows with nothing in them are ignored, and a short row ends in empty cells. A row with more cells
than headings, or a badly closed quote, refuses the sheet, by the line where that row starts. A
sheet has 1 to 200 rows, and up to 30 columns.

**Ditto marks.** An opening quote *stands alone* if only spaces, of any kind, come between it and the
next divider or the end of its line. That refuses the sheet too, by the line where the row starts,
and the page asks you to write out what a ditto mark stands for. So the limit is that a quoted cell
can't begin with a divider or a line break. Any other may still run over several lines. A saved
survey that's refused is kept, and the page asks you to mend it.

**Names.** You pick the column of names, or none. At first it's the first heading that contains
"name", in any case. A nameless fifth row is "Guest 5" in every question. Rows that share a name are
different people.

**Questions.** A heading gives a title and, in final round brackets, a unit. An empty title is
"Column 3". An answer is a number as a list has it, perhaps followed by that unit, in any case, with
or without a space. Nothing else is converted or guessed. Every column with an answer, other than
the names, is offered as a question, ticked at first. Each has its own decimals, and one whose
answers don't fit together in 12 digits can't be ticked. The doors need a ticked question.

**Picks.** A pick follows its heading, wherever that column now stands. Columns that share a heading
are matched in order, from the left. A pick of no names turns down the first heading that then
contains "name", and lasts while that column keeps its heading. A new heading starts afresh, and so
do the names if their column is gone. A look at **A list** changes no pick, even across a reload, and
nor does copying in a list. A copy of the saved survey has the picks that it was saved with.

**On the floor.** The first ticked question opens, also after a reload. Switching questions starts
the night over and drops what-ifs. It keeps the room, the multiples and, if they answered, the
followed guest. Someone without an answer *didn't come in*. They're neither inside nor outside, set
no ropes, and are listed with what they wrote.

**Average at everything.** With two or more questions, the results have a table of each person's
fate in each question, in the watched room. It follows the multiples and any what-if. Three groups
are counted and named: those who stayed in every question, those shown the door at least once, and
the rest.

**Sharing.** The CSV file has every row, in the sheet's order, for the question on the floor. A
link, or a copy of the floor for the editor, is an ordinary list of that question's guests. It has
no other column, and nobody who didn't come in.

## The rules that it keeps

These are **proved**, for every list and every multiple in each room.

The ropes:

- Every number is inside, on a rope or outside exactly as the formulas above say. The proof uses a
  separate copy of them in exact fractions, called `textbook`. The ropes' printed figures are only
  tested.
- A guest who is exactly on a rope stays for that round.
- No round empties a room, and nobody is thrown out from between two guests who stay.
- For the same crowd, a larger multiple never shuts out someone whom a smaller one admits.
- The Median Lounge and the Quartile Cellar never throw out a guest in the middle of the crowd.

The night:

- Each room's night has the list and the multiple that it was given.
- Everyone outside the ropes leaves together, and nobody else does. The next ropes are set by just
  those who are counted as inside, and nobody comes back.
- The order of the list never matters. Any order gives the same crowds and the same ropes.
- Each round is played in turn. Closing time comes at the first round that removes nobody, and at no
  other. The evening always gets there, with no overflow.
- At every step, those inside and those outside add up to the original list, with nobody lost or
  counted twice. A round's leavers are just those who go from one to the other.

What's handed to the drawings:

- The floor has every guest once, with the standing that the night gives them.
- The terraces have every guest once: at the round in which they left, or else on the roof.
- The terraces name every leaver of a round of six or fewer, but only part of that is proved: laying
  out a small round's names gives each leaver one label. That "small" means six or fewer, that the
  labels reach the terraces, and their words and places are only tested.
- The three groups under "Who survives which definition" add up to the list, and each guest is in
  the right one. The table has one row for each guest. The fates that it prints, and the CSV file,
  are only tested.

The percentages:

- Each percentage under the floor, on the terraces or in a survey's turnout is less than one point
  from the exact share. Inside and outside add up to 100, and so do came in and didn't.
- At closing time, a room's share inside is the same under the floor as on its terraces.
- Under the floor, and in a turnout of up to 200 rows, 0% means nobody and 100% means everyone.
- Any three counts get percentages that add up to 100, each less than one point from its exact
  share. That the page passes in each group's own count is only tested.

Reading a list:

- A list that's accepted has as many guests as it has lines that aren't blank. Which name and number
  each one gets is only tested.
- Writing a number with as many decimals as the rest of its list never changes or rounds it.

A typed what-if:

- The list that it makes has exactly that number for that guest, and the same names and numbers
  otherwise. It keeps the entered list's decimals whenever they can hold it.
- A number is turned down only if the list can't then be written in 12 digits and 9 decimals. Reading
  the number from the field, naming the limit, and putting everyone back are only tested.

A survey:

- Under new headings, a column is unticked just if it was before. The names stay with their column,
  and a pick of no names stays with the one that it turned down. Which column the names start in, and
  so which one is turned down, is only tested. So is that the editor keeps the picks and hands them on.
- Each question takes every row's cell from its own column. The column of names isn't a question.
- A question's guests are just the rows that answered, each with that row's name and exactly that
  number. It has as many decimals as its most precise answer.
- At every step, each row is exactly one of inside, outside or didn't come in.
- A row's fate is "Didn't come in" just when it has no answer, and otherwise the one that the night
  gives.
- The three groups under "Who is average at everything" add up to the rows, and each row is in the
  right one for its fates. That those come from the watched room, with any what-if, is only tested.
- Reading the cells, the names, the units and the answers is only tested. So is that every column
  with an answer is offered, and can be ticked if its answers fit together.

The **compiler checks** that the page's code sends no request and draws no link, and that just two
small functions can change its address. It also checks that only the editor saves anything. So a
what-if or a link can't overwrite your list by itself.

**Where the proofs stop.** They end at the answers of plain functions, before any view, and say
nothing about a position on the screen. Only making a night is proved never to panic. The other
claims are about calls that return, and what those ask of the page is **checked at run time**, such
as one multiple for each room and a step that isn't negative.

These are only **tested**:

- That `textbook` itself means the formulas above. The ropes are compared with answers worked by
  hand, and with a separate floating-point version on generated lists, of up to 200 guests and
  stretched to 12 digits.
- That a line is read as the rules above say, or else named. Every mix of each kind of word and
  separator is tried, for names of up to three words.
- That a sheet's cells are read as the rules above say. Every text of six letters, spaces, dividers,
  quotes and line breaks is compared with a separate reader. Generated sheets with ditto marks and
  quoted cells either keep everyone's row or are refused.
- That a question's list is the one that its answers would give if they were typed, and that the
  page's table of fates agrees with the floating-point version. Both use generated answers.
- That a link gives back the same list, and a copy for the editor the same names and numbers. Both
  are tried on generated names and numbers, before and after what-ifs.
- That a survey's link is the same whatever the other columns hold, and whoever didn't come in.
- That only a pick changes a pick. Random pastes, picks, reloads and looks at **A list** are compared
  with a separate model.
- What a switch of questions keeps and drops.
- Saving and downloading a list, and that the editor leaves the saved one alone until you open the
  doors.
- That each printed mean, median, quartile, spread and rope is the true one, correctly rounded.
  They're compared with the formulas in whole numbers, on generated lists.
- That the page gives the rules the right list, multiples and step, and draws and prints their
  answers: the floor, the terraces, the narration, the figures and the table. Generated lists are
  stepped through on the page, and its guests and counts are compared with the floating-point version.
- Which way a percentage is rounded, and that a larger group never has a smaller one. Every way to
  split up to 200 people in two is compared with floating point, and every way to split them in three
  is checked for order. The page's percentages are read back on generated lists and sheets.
- Which names are put in quotation marks.
- That each guest is drawn on the right side of the ropes. Drawings use floating point, so with very
  long numbers that's tested to a twentieth of a pixel.
- That no name on the terraces covers a guest or other text, that the unnamed are counted, and that
  just the slabs that are cut off have arrows. Generated lists are laid out at both widths, and the
  samples and some long names are measured in Chromium.
- That every number on a plaque or a number line can be read in full. The floor is laid out for
  generated lists at both widths, with the ropes anywhere. Some floors, and the terraces of generated
  lists, are measured in Chromium. The layout allows 7 pixels a character and a margin, so a much
  wider font could still clip a very long number.
- That the crowd and its ropes fill a third of the view, on generated lists at both widths, and that
  the view waits for the ropes and for a drag.
- Playback, dragging, and fitting a phone. Nothing tests the animations, or a real screen reader.

## Choices that the brief left open

- The ropes usually tighten, but they're set afresh each round, so one can move outward.
- If the spread is zero, both ropes are on one spot and only those on it stay. A lone guest stays.
- The multiple can't go below 1, where a room could throw everyone out.
- A figure is printed with two more decimals than the list has, unless it's exact with fewer. A half
  is rounded away from zero.
- A printed rope is rounded inward if it would otherwise seem to admit a value that it shuts out.
- A what-if's extra decimals last only while some guest's number needs them. Until then, a drag moves
  in that finer place too.
- When the room that you're watching closes, its neighbors skip to their own ends.
- In a survey, a number that's too long by itself, such as a 13-digit id, isn't an answer.
- Spaces around a quoted cell are allowed. A first line of only commas isn't blank, so it's a line
  of empty headings.
- A survey can have a name that a typed line can't, such as `Room 4, 12`. A link keeps it exactly. A
  copy for the editor puts it in quotation marks, and if that isn't enough, its marks become spaces.

## The code

It's all in site/src. `ropes`, `evening` and `night` have the rules and their claims, with the
longer lemmas in proofs/. `textbook` and model.tests check `ropes`, and words.tests checks
`readings`, so they must share no code with what they check. `numbers` and `guest_list` read a list,
and `grid`, `survey` and `question` read a survey sheet. `scene`, `terrace_plan`, `terrace_names`,
`comparison`, `fates`, `shares` and `words` work out what to show, as plain functions. `club`,
`clock`, `lists` and `drag` hold the state, and `app` leads to the views.

It uses Stet's look, icons, tabs, dialog, toasts, tooltips and data table. It leaves out these parts:

- combobox, since a plain select already finds a name by typing, in a list of at most 200.
- menus, since a question is plain text, and a phone has its own picker for a plain select.
- shortcuts, since the few commands are all buttons that the keyboard reaches.
- zoomable, since the floor's view has to follow the ropes, and dragging moves a guest.
- undo, since a what-if is never saved and one button puts everyone back.
