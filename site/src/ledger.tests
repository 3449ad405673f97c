import test_tabs { css }
import ./helpers { open_list, open_results, text_of }

with test_tabs

test "the rooms disagree about Gus and Ivo" {
  tab = open_results()
  expect text_of(tab, ".verdict b") == "19 | 2 | 4"
  expect text_of(tab, ".verdict p")
    == "Quinn, Lena, Cleo and 16 others | Gus and Ivo | Uma, Dev, Rosa and Milo"
}

test "the table starts with the first to leave the Mean Room, and sorts values as numbers" {
  tab = open_results()
  cells = tab.texts(css(".ledger td"))
  expect cells[..5] == ["Milo", "120 min", "Out in round 1", "Out in round 1", "Out in round 1"]
  expect cells[20..25] == ["Ivo", "42 min", "Out in round 4", "Out in round 2", "Stayed"]

  tab.click("Value")
  expect tab.texts(css(".ledger td"))[..5] == ["Gus", "5 min", "Out in round 5", "Stayed", "Stayed"]
}

test "the download has every guest, in the order of the list" {
  tab = open_results()
  tab.click("Download as CSV")
  file = tab.downloads()[0].text()
  lines = file.lines()
  expect lines.size == 26
  expect lines[0].ends_with(
    "Mean Room (mean ± 2 SD),Median Lounge (median ± 3 MAD),Quartile Cellar (quartiles ± 1.5 IQR)"
  )
  expect lines[4] == "Dev,60,Out in round 2,Out in round 1,Out in round 2"
}

test "a spreadsheet gets plain numbers, and no formula from a name" {
  tab = open_list("+SUM(A1), -1,200.5")
  tab.click("Download as CSV")
  expect tab.downloads()[0].text().lines()[1] == `"'+SUM(A1)","-1200.5","Stayed","Stayed","Stayed"`
}

test "the download's headings say where the sliders are" {
  tab = open_results()
  tab.type("Ropes in the Median Lounge", "45")
  tab.click("Download as CSV")
  expect tab.downloads()[0]
    .text()
    .lines()[0]
    .ends_with(
      "(mean ± 2 SD),Median Lounge (median ± 4.5 MAD),Quartile Cellar (quartiles ± 1.5 IQR)"
    )
}
