import ./made_up { Typed, WhatIf }

test "a list with odd names reads back the same once it's written out" {
  list =
    typed_list.read(TypedList { title: "Odd", lines: "Flat 2, -30\n2019\t1,200.5\nLee, Ann, 5\n7" })
  expect typed_list.read(as_typed(list)) == list
}

test "any list reads back the same once it's written out" (typed: Typed) {
  list = typed.list()
  expect typed_list.read(as_typed(list)) == list
}

test "after what-ifs, a list that's written out has the same names and numbers" (
  typed: Typed,
  what_ifs: List<WhatIf>,
) {
  list = made_up.after(typed.list(), what_ifs)
  expect typed_list.read(as_typed(list)).in_places(list.places) == list
}

test typable {
  "Lee, Cleo"     => "Lee, Cleo"
  "Guest 5"       => "Guest 5"
  "2019"          => "2019"
  "Room 4, 12"    => "“Room 4, 12”"
  "12 34"         => "“12 34”"
  "Ann;"          => "“Ann;”"
  "Ann, 12, Blue" => "“Ann 12 Blue”"
}

test "any question's guests can be typed as a list" (surveyed: made_up.Surveyed) {
  list = surveyed.list()
  typed = typed_list.read(for_editor(list, true))
  expect typed == with_typable_names(list) and typed.values() == list.values()
}
