import ./typed_list { TypedList }
import ./write_back

fn title_and_unit(cell: Str) -> (Text, Text) {
  heading = Heading(cell, 2)
  (heading.title, heading.unit)
}

test title_and_unit {
  "Height (cm)"         => ("Height", "cm")
  "Height( cm )"        => ("Height", "cm")
  "Run (100 m) (s)"     => ("Run (100 m)", "s")
  "Noise (dB(A))"       => ("Noise", "dB(A)")
  "Height (cm), barely" => ("Height (cm), barely", "")
  "Mood :)"             => ("Mood :)", "")
  "Height ()"           => ("Height", "")
  ""                    => ("Column 3", "")
  "(cm)"                => ("Column 3", "cm")
}

fn answer_in(unit: Str, cell: Str) -> Text? {
  number = try Heading { title: "Question", unit }.answer(cell)
  numbers.write_plain(number.digits, number.places)
}

test answer_in {
  "cm", "160"           => "160"
  "cm", "162 cm"        => "162"
  "cm", "164CM"         => "164"
  "cm", "1,700\u{a0}Cm" => "1700"
  "°C", "−3.50 °c"      => "-3.5"
  "år", "17 ÅR"         => "17"
  "%", "85 %"           => "85"
  "", "$1,200"          => "1200"
  "10", "810"           => "810"
  "cm", ""              => none
  "cm", "cm"            => none
  "cm", "1.7 m"         => none
  "cm", "5'10\""        => none
  "cm", "170-175"       => none
  "cm", "about 170"     => none
  "cm", "170 mm"        => none
  "m", "170 mm"         => none
  "cm", "170 cm cm"     => none
  "cm", "1,70"          => none
  "", "170 cm"          => none
  "", "9:01"            => none
  "", "1000000000000"   => none
}

fn ask_about(cells: [Text]) -> Question? {
  heading = Heading("Jump (m)", 0)
  replies = List.filled_by(cells.size, row => Reply {
    name: "Row {row}",
    wrote: cells[row],
    answer: heading.answer(cells[row]),
  })

  ask(heading, replies)
}

test "those who didn't answer aren't guests" {
  question = ask_about(["", "1.5 m", "far", "2"]) else panic("there are answers")
  expect write_back.as_typed(question.list).lines == "Row 1, 1.5\nRow 3, 2.0"
  expect question.came_in == [1, 3] and question.absent() == [0, 2]
  expect [0, 1, 2, 3].map(row => question.guest_from(row)) == [none, 0, none, 1]
}

test "a question needs an answer, and answers that fit together" {
  expect ask_about(["", "idk"]) is none
  expect ask_about(["999999999999", "0.5"]) is none
  expect ask_about(["99999999999", "0.5"]) is not none
}

type Answers = List<Written?> where it.size <= 12

test "a question's list is the one that its answers would give if they were typed" (
  answers: Answers,
) {
  cells = answers.map(it => it.map(n => numbers.write_plain(n.digits, n.places)) else "idk")
  lines = List.filled_by(cells.size, row => "Row {row}, {cells[row]}")
  typed = lines.filter(line => not line.ends_with("idk")).join("\n")
  expect ask_about(cells)?.list
    == typed_list.try_read(TypedList { title: "Jump", unit: "m", lines: typed })
}
