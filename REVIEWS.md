# Reviews

## 2027-01-08, at 7b61694

I found no wrong count, fate or percentage, no panic and no lost list. There are three small bugs.

### What I tried

All of it was on the page, in Chromium.

- 120 random surveys of 1 to 200 rows, with ties, blanks, 9 decimals and 12 digits, under random
  rooms, multiples and what-ifs. The fates on the table's first page and the counts agreed with a
  separate model in exact fractions. The percentages were within a point, added up to 100, and were
  the same under the floor as on the terraces.
- About 50 odd lines and sheets, and names with commas, quotation marks and HTML.
- A drag that ends off the floor or by Escape, a click on a guest while another's what-if is half
  typed, two tabs, full storage, a link cut short, and a small list in place of a large one.
- 200 rows by 29 questions, with nights of up to 63 rounds. No change took as long as a second, and
  its link of 35,000 characters opened. A survey with long names and headings didn't scroll sideways
  at eight widths from 320 to 1280 pixels.

### Bugs, worst first

1. **The CSV file doesn't say that it's UTF-8, so Excel garbles it.** Open the survey
   `Name,Temp (°C)`, `Zoë,10`, `José,11`, `李明,12`, and press **Download as CSV**.
   - It should open in a class's spreadsheet with the names as they were entered. For that, Excel
     needs a byte-order mark, as `stet doc csv.Writer.for_people` says.
   - The file has none, and begins `Guest,Te`. Read as Windows-1252, it has `ZoÃ«`, `JosÃ©` and
     `mean Â± 2 SD`. Every download has ± in its headings. I saw the bytes and decoded them that way,
     but had no Excel to try.
2. **A survey's names aren't made fit for the editor once they've come through a link.** Open the
   survey `Name,Height`, `"Room 4, 12",160`, `Ada,161`, copy a link, and open that. Empty the
   editor's box, and press **Copy the list on the floor**.
   - It should give `“Room 4, 12”, 160`, as it does straight from the survey. README.md says that a
     link keeps such a name, and that a copy for the editor puts it in quotation marks.
   - It gives `Room 4, 12, 160`, and the editor refuses its own copy: "has more than one number".
     By the same route, the name `Ben:` becomes `Ben` with no warning.
3. **A look at "A list" drops a survey's picks.** Paste the survey `Name,Id,A,B`, `Ann,x,1,2`,
   `Bo,y,2,3`. Untick A, pick Id for the names, and open the doors. Edit it again, and press
   **A list** and then **A survey sheet**.
   - The picks should stand. README.md says that a pick lasts while its column keeps its heading.
   - A is ticked again, and the names are back to Name. A teacher who chose Id to hide the names, and
     doesn't notice, would show them on opening the doors.

### For the owner to decide

These follow the rules in README.md, but could mislead a class. The page warns of none of them.

- **A comma that isn't quoted shifts a short row's answers.** Under `Name,Height (cm),Commute (min)`,
  the row `Hana,1,700` gives a height of 1 and a commute of 700.
- **A decimal comma before three digits is read as thousands.** In a sheet with tabs, `1,750` under
  `Height (m)` is 1,750 m, though `1,68` in the same column didn't come in.
- **A typed list can still take part of an answer for the name.** The cells `Ann`, `170 cm` and `65`,
  with tabs between them, give 65. `Ann 170, Bo, 180` is one guest. `Cy − 5`, with a true minus
  sign, and `Ann -$ 5` are both positive.
- **A group with someone in it can show 0%.** The numbers 0 to 197, with 240 and 3800, give groups of
  198 (99%), 1 (0%) and 1 (1%).
- **A saved list that's replaced can't be got back.** Open the doors on another list, and
  **Copy the saved list** has only the new one. The page doesn't ask first.
