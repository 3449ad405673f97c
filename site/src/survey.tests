import ./helpers { class_sheet }
import ./write_back

fn survey_of(text: Str, picks: Picks = Picks {}) -> Survey { Survey(grid.read(text), picks) }

fn offered(survey: Survey) -> List<Text> {
  survey.offers.map(offer => "{offer.heading.text()}: {offer.answers}")
}

fn guests(survey: Survey) -> List<Text> {
  survey.questions().map(it => write_back.as_typed(it.list).lines.replace("\n", "; "))
}

test "the class's sheet has two questions, each with its own decimals" {
  survey = survey_of(class_sheet)
  expect survey.picks.names == 1
  expect offered(survey) == ["Height (cm): 7", "Commute (min): 7"]
  expect guests(survey) == [
    "Ada, 160; Ben, 162; Lee, Cleo, 164; Dev, 166; Guest 5, 168; Gus, 170; Hana, 1700",
    "Ada, 10.0; Ben, 12.0; Dev, 14.0; Guest 5, 16.5; Finn, 18.0; Gus, 95.0; Hana, 20.0",
  ]
}

test "a sheet with tabs gives the same survey as one with commas" {
  with_tabs = class_sheet
    .replace(",", "\t")
    .replace("\"Lee\t Cleo\"", "Lee, Cleo")
    .replace("\"1\t700\"", "1,700")
  expect survey_of(with_tabs) == survey_of(class_sheet)
}

test "a comma before three digits is for thousands, and a sign isn't checked against the unit" {
  survey = survey_of("Name\tHeight (m)\nAda\t1,750\nBen\t1,68\nCy\t€5\nDi\t5%")
  expect guests(survey) == ["Ada, 1750; Cy, 5; Di, 5"]
  expect survey.questions()[0].list.unit == "m" and survey.questions()[0].absent() == [1]
}

test "a comma that isn't quoted divides cells, and a semicolon never does" {
  expect guests(survey_of("Name,Height,Commute\nHana,1,700")) == ["Hana, 1", "Hana, 700"]
  expect guests(survey_of("Name;Height, m\nAda;1,68")) == ["Ada;1, 68"]
}

test "the first row is taken for the headings, whatever it holds" {
  expect offered(survey_of("Ada,160\nBen,162")) == ["160: 1"]
}

test "rows that share a name are different people, and a column that doesn't fit isn't ticked" {
  survey = survey_of("Name,A,B\nSam,1,999999999999\n,,\nSam,2,0.5\n,3,1")
  expect offered(survey) == ["A: 3", "B: 3"]
  expect guests(survey) == ["Sam, 1; Sam, 2; Guest 3, 3"]
}

test "the names are in the first heading that contains “name”, or else nowhere" {
  expect guests(survey_of("Shoe size\n38\n44.5")) == ["Guest 1, 38.0; Guest 2, 44.5"]
  expect guests(survey_of("A,SURNAME,Letters in name\n1,Lee,3")) == ["Lee, 1", "Lee, 3"]
}

test "the column of names is never a question, and any other can be" {
  text = "Name,Seat,\n7,12,170"
  picks = survey_of(text).picks
  expect offered(survey_of(text)) == ["Seat: 1", "Column 3: 1"]
  expect guests(survey_of(text, picks: Picks { ..picks, names: 1 })) == ["12, 7", "12, 170"]
  expect survey_of(text, picks: Picks { ..picks, names: none }).offers.size == 3
}

test "a pick lasts while its column keeps its heading" {
  picks = Picks { headings: ["Name", "Who", "A", "B"], names: 1, unticked: [2, 3] }
  expect picks.under(["Name", "Who", "A", "B (cm)", "C"])
    == Picks { headings: ["Name", "Who", "A", "B (cm)", "C"], names: 1, unticked: [2] }
  expect picks.under(["C", "D", "Surname"]) == Picks { headings: ["C", "D", "Surname"], names: 2 }

  nameless = Picks { ..picks, names: none }
  expect nameless.under(["Name", "C"]).names is none
  expect nameless.under(["C", "Name"]).names is none
  expect nameless.under(["Who", "Surname"]).names == 1
}

test "saved picks that don't fit the sheet do no harm" (picks: Picks) {
  expect survey_of("Name,A\nAnn,1", picks: picks).rows == 1
}
