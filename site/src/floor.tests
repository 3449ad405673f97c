import test_tabs { BrowserTab, css, open_tab }
import ./helpers { enter }

with test_tabs

// The first number of a property in an element's inline style.
fn styled(tab: BrowserTab, selector: Str, property: Str) -> F64 {
  style = tab.attribute(css(selector), "style") else panic("the element has a style")
  rest = style.cut_text("{property}:").1 else panic("the style has that property")
  rest.trim().replace("px", " ").replace(";", " ").cut(' ').0.to_float() else panic("it's a number")
}

// Reads a place on the floor back as a value, by the number line.
fn value_at(tab: BrowserTab, x: F64) -> F64 {
  (zero, twenty) = (
    styled(tab, ".tick[data-value='0']", "translate"),
    styled(tab, ".tick[data-value='20']", "translate"),
  )
  20.0 * (x - zero) / (twenty - zero)
}

test "the ropes and the lit tiles stand at their values on the number line" {
  tab = open_tab("/")
  enter(tab, "median")
  carpet = styled(tab, ".carpet", "translate")
  places = [
    styled(tab, ".rope.low", "translate"),
    styled(tab, ".rope.high", "translate"),
    carpet,
    carpet + F64(tiles_across) * styled(tab, ".carpet", "scale"),
  ]
  expect places.map(x => value_at(tab, x).to_fixed(1)) == ["1.0", "43.0", "1.0", "43.0"]
}
