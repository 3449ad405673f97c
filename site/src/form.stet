// What's filled in in the editor. It's the form in which a draft and one's own list are saved.
import json { Json }
import ./survey { Picks }
import ./typed_list { TypedList }

// `text` is what's in the box. With `picks` it's a survey sheet, whose headings give the titles and
// units. The form still keeps its own, in case it's made a list again.
pub data Form { title: Text = "", unit: Text = "", text: Text = "", picks: Picks? = none }

// These are the names that browsers have it saved under.
pub Form is Json {
  text as "lines"
  picks as "survey"
}

pub fn Form.of_list(list: TypedList) -> Form {
  Form { title: list.title, unit: list.unit, text: list.lines }
}

pub fn Form.as_list(self) -> TypedList { TypedList { title: @title, unit: @unit, lines: @text } }
