import test_tabs { css }
import ./helpers { class_sheet, enter, open_list, open_results, open_survey, text_of, try_what_if }

with test_tabs

test "the rooms disagree about Gus and Ivo" {
  tab = open_results()
  expect text_of(tab, ".verdict b") == "19 | 2 | 4"
  expect text_of(tab, ".verdict p")
    == "Quinn, Lena, Cleo and 16 others | Gus and Ivo | Uma, Dev, Rosa and Milo"
}

test "the groups' percentages follow the multiples and the list" {
  tab = open_results()
  expect text_of(tab, ".verdict .tally") == "19 (76%) | 2 (8%) | 4 (16%)"
  tab.type("Ropes in the Mean Room", "30")
  expect text_of(tab, ".verdict .tally") == "20 (80%) | 4 (16%) | 1 (4%)"

  tab.type("Ropes in the Mean Room", "20")
  tab.click("Siblings")
  tab.click("Unfold the terraces")
  expect text_of(tab, ".verdict .tally") == "12 (52%) | 9 (39%) | 2 (9%)"
}

test "a name with a comma is quoted in the narration and the groups, but not the table or file" {
  tab = open_list("Ada 10\nBen 11\nDev 12\nLee, Cleo, 90\nNg, Jo, 95")
  enter(tab, "median")
  expect text_of(tab, ".narration").ends_with(". “Lee, Cleo” and “Ng, Jo” are outside them.")
  expect text_of(tab, ".verdict .tally") == "3 (60%) | 2 (40%) | 0 (0%)"
  expect text_of(tab, ".verdict p") == "Ada, Ben and Dev | “Lee, Cleo” and “Ng, Jo” | Nobody"
  expect text_of(tab, ".ledger td:first-child") == "Lee, Cleo | Ng, Jo | Ada | Ben | Dev"

  tab.click("Download as CSV")
  expect tab.downloads()[0].text().lines()[4] == `"Lee, Cleo",90,Stayed,Out in round 1,Stayed`
}

test "the table starts with the first to leave the Mean Room, and sorts values as numbers" {
  tab = open_results()
  cells = tab.texts(css(".ledger td"))
  expect cells[..5] == ["Milo", "120 min", "Out in round 1", "Out in round 1", "Out in round 1"]
  expect cells[20..25] == ["Ivo", "42 min", "Out in round 4", "Out in round 2", "Stayed"]

  tab.click("Value")
  expect tab.texts(css(".ledger td"))[..5] == ["Gus", "5 min", "Out in round 5", "Stayed", "Stayed"]
}

test "the download has every guest, in the order of the list" {
  tab = open_results()
  tab.click("Download as CSV")
  file = tab.downloads()[0].text()
  lines = file.lines()
  expect lines.size == 26
  expect lines[0].ends_with(
    "Mean Room (mean ± 2 SD),Median Lounge (median ± 3 MAD),Quartile Cellar (quartiles ± 1.5 IQR)"
  )
  expect lines[4] == "Dev,60,Out in round 2,Out in round 1,Out in round 2"
}

test "the download begins with one byte-order mark, so that a spreadsheet reads it as UTF-8" {
  tab = open_survey("Name,Temp (°C)\nZoë,10\nJosé,11\n李明,12")
  tab.click("Download as CSV")
  file = tab.downloads()[0].body
  expect file[..3] == [0xef, 0xbb, 0xbf]
  expect file[3..].utf8()
    == [
      "Guest,Temp (°C),Mean Room (mean ± 2 SD),Median Lounge (median ± 3 MAD),Quartile Cellar (quartiles ± 1.5 IQR)\r\n",
      "Zoë,10,Stayed,Stayed,Stayed\r\n",
      "José,11,Stayed,Stayed,Stayed\r\n",
      "李明,12,Stayed,Stayed,Stayed\r\n",
    ].join("")
}

test "a spreadsheet gets plain numbers, and no formula from a name" {
  tab = open_list("+SUM(A1), -1,200.5")
  tab.click("Download as CSV")
  expect tab.downloads()[0].text().lines()[1] == `"'+SUM(A1)","-1200.5","Stayed","Stayed","Stayed"`
}

test "the download's headings say where the sliders are" {
  tab = open_results()
  tab.type("Ropes in the Median Lounge", "45")
  tab.click("Download as CSV")
  expect tab.downloads()[0]
    .text()
    .lines()[0]
    .ends_with(
      "(mean ± 2 SD),Median Lounge (median ± 4.5 MAD),Quartile Cellar (quartiles ± 1.5 IQR)"
    )
}

test "a survey's download has every row, for the question on the floor" {
  tab = open_survey(class_sheet)
  tab.click("Unfold the terraces")
  tab.click("Download as CSV")
  lines = tab.downloads()[0].text().lines().map(line => Text(line))
  expect lines[0].starts_with("Guest,Height (cm),Mean Room")
  expect lines[1..] == [
    "Ada,160,Stayed,Stayed,Stayed",
    "Ben,162,Stayed,Stayed,Stayed",
    "\"Lee, Cleo\",164,Stayed,Stayed,Stayed",
    "Dev,166,Stayed,Stayed,Stayed",
    "Guest 5,168,Stayed,Stayed,Stayed",
    "Finn,,Didn't come in,Didn't come in,Didn't come in",
    "Gus,170,Stayed,Stayed,Stayed",
    "Hana,1700,Out in round 1,Out in round 1,Out in round 1",
    "Ivo,,Didn't come in,Didn't come in,Didn't come in",
  ]

  tab.type("Question", "Commute (min)")
  try_what_if(tab, "Gus", "15")
  tab.click("Download as CSV")
  commutes = tab.downloads()[1].text().lines().map(line => Text(line))
  expect commutes[3] == "\"Lee, Cleo\",,Didn't come in,Didn't come in,Didn't come in"
  expect commutes[7] == "Gus,15.0,Stayed,Stayed,Stayed"
}
