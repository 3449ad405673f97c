# Reviews

## 2027-01-08, at 7b61694

I found no wrong count, fate or percentage, no panic and no lost list. There are three small bugs.

### What I tried

All of it was on the page, in Chromium.

- 120 random surveys of 1 to 200 rows, with ties, blanks, 9 decimals and 12 digits, under random
  rooms, multiples and what-ifs. The fates on the table's first page and the counts agreed with a
  separate model in exact fractions. The percentages were within a point, added up to 100, and were
  the same under the floor as on the terraces.
- About 50 odd lines and sheets, and names with commas, quotation marks and HTML.
- A drag that ends off the floor or by Escape, a click on a guest while another's what-if is half
  typed, two tabs, full storage, a link cut short, and a small list in place of a large one.
- 200 rows by 29 questions, with nights of up to 63 rounds. No change took as long as a second, and
  its link of 35,000 characters opened. A survey with long names and headings didn't scroll sideways
  at eight widths from 320 to 1280 pixels.

### Bugs, worst first

1. **The CSV file doesn't say that it's UTF-8, so Excel garbles it.** Open the survey
   `Name,Temp (°C)`, `Zoë,10`, `José,11`, `李明,12`, and press **Download as CSV**.
   - It should open in a class's spreadsheet with the names as they were entered. For that, Excel
     needs a byte-order mark, as `stet doc csv.Writer.for_people` says.
   - The file has none, and begins `Guest,Te`. Read as Windows-1252, it has `ZoÃ«`, `JosÃ©` and
     `mean Â± 2 SD`. Every download has ± in its headings. I saw the bytes and decoded them that way,
     but had no Excel to try.
2. **A survey's names aren't made fit for the editor once they've come through a link.** Open the
   survey `Name,Height`, `"Room 4, 12",160`, `Ada,161`, copy a link, and open that. Empty the
   editor's box, and press **Copy the list on the floor**.
   - It should give `“Room 4, 12”, 160`, as it does straight from the survey. README.md says that a
     link keeps such a name, and that a copy for the editor puts it in quotation marks.
   - It gives `Room 4, 12, 160`, and the editor refuses its own copy: "has more than one number".
     By the same route, the name `Ben:` becomes `Ben` with no warning.
3. **A look at "A list" drops a survey's picks.** Paste the survey `Name,Id,A,B`, `Ann,x,1,2`,
   `Bo,y,2,3`. Untick A, pick Id for the names, and open the doors. Edit it again, and press
   **A list** and then **A survey sheet**.
   - The picks should stand. README.md says that a pick lasts while its column keeps its heading.
   - A is ticked again, and the names are back to Name. A teacher who chose Id to hide the names, and
     doesn't notice, would show them on opening the doors.

### For the owner to decide

These follow the rules in README.md, but could mislead a class. The page warns of none of them.

- **A comma that isn't quoted shifts a short row's answers.** Under `Name,Height (cm),Commute (min)`,
  the row `Hana,1,700` gives a height of 1 and a commute of 700.
- **A decimal comma before three digits is read as thousands.** In a sheet with tabs, `1,750` under
  `Height (m)` is 1,750 m, though `1,68` in the same column didn't come in.
- **A typed list can still take part of an answer for the name.** The cells `Ann`, `170 cm` and `65`,
  with tabs between them, give 65. `Ann 170, Bo, 180` is one guest. `Cy − 5`, with a true minus
  sign, and `Ann -$ 5` are both positive.
- **A group with someone in it can show 0%.** The numbers 0 to 197, with 240 and 3800, give groups of
  198 (99%), 1 (0%) and 1 (1%).
- **A saved list that's replaced can't be got back.** Open the doors on another list, and
  **Copy the saved list** has only the new one. The page doesn't ask first.

## 2027-01-08, a second review, at 614732d

I found no wrong count, rope or fate, no panic and no lost list. There are two small bugs, both
numbers that are drawn partly hidden. The code hasn't changed, so the three above are still open.

### What I tried

All of it was on the released site, in Chromium.

- 250 random typed lists of 1 to 60 guests, with random multiples and what-ifs, at 360 or 1280 pixels.
  At each of 774 steps, the head count, the ropes, the narration's names and each guest's side of the
  ropes agreed with a separate model. So did each guest's terrace, every page of the sorted table,
  and the CSV file. I measured the terraces' text and the ropes' plaques too.
- Dragging and scrolling by touch, changing rooms and lists during playback, a refused what-if,
  switching questions with one half typed, and Back and Forward around a link.
- About 20 more odd lists and sheets, and names that look like formulas in the CSV file.
- A sheet of 1.2 MB, and a paste of 20,000 lines. Neither held up the page for two seconds.

### Bugs, worst first

1. **One rope's plaque covers the other's figure.** On a phone 360 or 390 pixels wide, press
   **Savings** and then **Median Lounge**.
   - The plaques should read −252.5 and 782.5, as the ropes do under the slider.
   - The lower one shows only `−2` and part of a 5, so it looks like −25. In the Quartile Cellar,
     −790 loses most of its 0. Longer numbers do it on a desktop too, as in the Median Lounge with
     `89827689528`, `10226902288` and `10465173227`.
2. **The terraces cut off the last number on their number line.** Enter the birth years `2007`,
   `2009` and five lines of `2008`, and unfold the terraces, at either width.
   - The line should end in 2,010, or leave that number off, as the floor does with one that doesn't fit.
   - It reads 2,008, 2,009 and `2,01`. With `3000`, `4000`, `5000`, `6000` and `24000`, on a desktop,
     35,000 loses nearly two digits.

### For the owner to decide

README.md allows these, but they could mislead a class. The page warns of none of them, though the
editor does show its picks and its count of guests or rows.

- **Taking a column out of a sheet drops the picks to its right.** Paste `Time,Name,Id,Weight,Height`,
  `9:01,Ann,x,60,160`, `9:02,Bo,y,70,170`. Pick Id for the names, untick Weight, and open the doors.
  Now paste it without Time, and open them again. The floor shows Ann's and Bo's weights by name.
  README.md says that a pick lasts while its column keeps its heading, and not that it must keep its
  place too. If this doesn't count as "another sheet", it's a bug.
- **A heading can become a guest.** The editor invites two columns from a spreadsheet. As a list,
  the headings `Name` and `Quiz 1`, with a tab between them, are a guest who scored 1, beside 78, 80
  and 81. That moves the ropes. The other way round, a survey pasted without its headings loses its
  first person: `Ada` and `160` become a question called "160".
- **Ditto marks swallow rows.** In a sheet with tabs, under Name, Height and Town, give Ada, Ben, Cy,
  Di and Ed a row each, with a lone `"` as Ben's town and as Di's. The sheet has three rows. Cy and
  Di are neither guests nor under "Didn't come in".
- **A sheet with semicolons can open with wrong numbers.** `Name;Height, m`, `Ada;1,68`, `Ben;1,7`
  gives "Ada;1" 68 and "Ben;1" 7.
- **A currency or percent sign isn't checked against the unit.** Under `Pay ($)`, each of `€5`, `£5`
  and `5%` comes in as 5 $.
- **A right-to-left name moves the minus sign.** The floor's tag for `שרה -15` shows `15−`.
