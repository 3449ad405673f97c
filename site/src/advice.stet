// What the editor says under its box.
import ./admission { Checked }
import ./grid
import ./guest_line { Fault }
import ./guest_list { GuestList }
import ./numbers
import ./ropes { max_guests }
import ./survey { Survey }
import ./typed_list { BadLine }

const most_problems = 4

pub fn messages(checked: Checked) -> List<Text> {
  match checked {
    :list(list) => [describe_list(list)]
    :survey(found) => [describe_survey(found)]
    :bad_list(refusal) => explain_list(refusal)
    :bad_sheet(refusal) => [explain_sheet(refusal)]
  }
}

// The range is read back, so that a slip such as a lost minus sign can be seen.
fn describe_list(list: GuestList) -> Text {
  values = list.values().sorted()
  range = "from {list.number(values[0])} to {list.amount(values[values.size - 1])}"
  "{values.size.with_noun("guest", "guests")}, {range}."
}

fn describe_survey(found: Survey) -> Text {
  ticked = found.offers.count(offer => found.is_ticked(offer))
  if found.offers.is_empty() {
    "No column has an answer. An answer is a plain number, perhaps followed by its heading's unit, as in “170 cm” under “Height (cm)”."
  } else if ticked == 0 {
    "The doors open only with a question ticked."
  } else {
    "{found.rows.with_noun("row", "rows")} and {ticked.with_noun("question", "questions")}."
  }
}

fn explain_sheet(refusal: grid.Refusal) -> Text {
  match refusal {
    :empty => "Paste a whole sheet, with its headings, from a spreadsheet or a CSV file. It's kept in this browser."
    :no_rows => "This sheet has only headings. Put a row under them for each person."
    :too_many_rows(count) => "The club holds {max_guests}, and this sheet has {count} rows."
    :too_many_columns(count) =>
      "A sheet can have {grid.max_columns} columns, and this one has {count}."
    :extra_cells(line, cells, headings) => "Line {line} has {cells} cells, under {headings.with_noun("heading", "headings")}. If a comma or a tab is part of a cell, put that cell in double quotes."
    :bad_quote(line) => "Line {line} has a badly closed quote. A cell that begins with a double quote has to end with one, and any inside it are doubled."
    :lone_quote(line) => "Line {line} has a double quote that stands alone. Write out what a ditto mark stands for. A quoted cell can't begin with what divides the cells, or with a line break."
  }
}

fn explain_list(refusal: typed_list.Refusal) -> List<Text> {
  match refusal {
    :empty => [
      "Put one guest on each line, or paste two columns from a spreadsheet. The list is kept in this browser.",
    ]
    :too_many(count) => ["The club holds {max_guests}, and this list has {count}."]
    :bad_lines(lines) if lines.size <= most_problems => lines.map(line => explain_line(line))
    :bad_lines(lines) => lines[..most_problems - 1].map(line => explain_line(line))
      + ["{lines.size - most_problems + 1} more lines have problems."]
  }
}

fn explain_line(line: BadLine) -> Text {
  "Line {line.number}, “{line.text}”, {complaint(line.fault)}"
}

fn complaint(fault: Fault) -> Text {
  match fault {
    :misread(:not_a_number) =>
      "doesn't end in a plain number. End it with one, such as 170 or -1.5, or take the line out."
    :misread(:unclear_comma) => "has an unclear comma. Use a point for decimals, a comma and a space after a name, and no comma in thousands."
    :misread(:too_many_digits | :too_many_decimals) => "has more than 12 digits, or more than {numbers.max_places} decimals. Round it, or use another unit."
    :several_numbers => "has more than one number. Keep just one name and one number on each line."
    :number_not_set_off => "has more than one number. Give each guest a line, with one plain number. If a digit is part of the name, put a comma and a space after the name, as in “Flat 2, 30”."
    :loose_minus => "has a dash that could be a minus sign. Join it to the number, or take it out."
    :empty_cell => "ends in an empty cell. Fill that in, or take out the tab before it."
    :too_long_for_list => "needs more than 12 digits, with as many decimals as the others have. Round those to fewer decimals."
  }
}
