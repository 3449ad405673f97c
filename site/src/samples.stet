// Made-up lists, each of which shows something about the rules.
import ./guest_list { GuestList }
import ./typed_list { TypedList }

pub table Sample | label: Str | title: Str                  | unit: Str | guests: Str {
  commutes       | "Commutes" | "Time to get to class"      | "min"     | commute_times
  heights        | "Heights"  | "Heights, with one typo"    | "cm"      | height_list
  savings        | "Savings"  | "Savings, with one heiress" | "dollars" | savings_list
  siblings       | "Siblings" | "Brothers and sisters"      | ""        | sibling_counts
}

const commute_times = """
  Ada 20, Ben 33, Cleo 14, Dev 60, Elif 18, Finn 25, Gus 5, Hana 22, Ivo 42, Juno 16, Kofi 28, Lena 12
  Milo 120, Nia 19, Omar 35, Pia 21, Quinn 10, Rosa 75, Sami 17, Tess 26, Uma 50, Vik 15, Wren 23
  Yara 30, Zed 20
  """

const height_list = """
  Ada 165, Ben 183, Cleo 17, Dev 171, Elif 159, Finn 194, Gus 176, Hana 149, Ivo 172, Juno 167
  Kofi 208, Lena 163, Milo 178, Nia 170, Omar 174, Pia 156, Quinn 169, Rosa 161, Sami 180, Tess 166
  Uma 164, Vik 188, Wren 168, Yara 170, Zed 173
  """

const savings_list = """
  Ada 230, Ben 40, Cleo 2600, Dev 160, Elif 420, Finn -320, Gus 110, Hana 7500, Ivo 280, Juno 0
  Kofi 760, Lena 185, Milo 350, Nia 1200, Omar 75, Pia 250000, Quinn 200, Rosa 520, Sami 140
  Tess 31000, Uma 250, Vik 310
  """

const sibling_counts = """
  Ada 1, Ben 2, Cleo 0, Dev 1, Elif 3, Finn 1, Gus 1, Hana 0, Ivo 2, Juno 1, Kofi 4, Lena 1, Milo 2
  Nia 1, Omar 7, Pia 0, Quinn 1, Rosa 2, Sami 1, Tess 1, Uma 2, Vik 1, Wren 1
  """

pub fn Sample.list(self) -> GuestList {
  typed = TypedList { title: @title, unit: @unit, lines: @guests.replace(", ", "\n") }
  typed_list.read(typed) catch _ { panic("every sample is well formed") }
}
