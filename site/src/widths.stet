// Guesses at how many pixels wide a text is in a drawing, where it's 12 or 12.5 pixels high. The
// layouts are plain functions, so they can't ask the browser.
import unicode

// This is about a digit's width, and more than most letters'.
const character_width = 7.0
const margin = 3.0

// A roomy guess, for text that's drawn at whatever width its font gives. Too much only wastes room,
// but too little would let it be covered or cut.
pub fn by_count(text: Str) -> F64 { F64(text.char_count()) * character_width }

// How far a centered text reaches to each side, with a margin between it and its neighbor or an
// edge.
pub fn half_with_margin(text: Str) -> F64 { by_count(text) / 2.0 + margin }

// The least distance from one tick to the next, given the longest number without its sign. It's
// more than that number needs, to leave room for a minus sign, and to keep the number line
// uncluttered.
pub fn between_ticks(longest: Str) -> F64 {
  max(56.0, (character_width + 1.0) * F64(longest.char_count()) + 20.0)
}

// A close guess, for text on the terraces that's stretched to exactly this width. It can't overlap
// anything, but a roomy guess would distort it.
pub fn by_letter(text: Str) -> F64 {
  var width = 0.0
  for letter in unicode.graphemes(text) { width += of_letter(letter) }
  width
}

pub fn of_letter(letter: Str) -> F64 {
  if unicode.display_width(letter) > 1 { return 13.0 }
  if "iljtfrI .,:;'-·".contains(letter) { return 3.5 }
  if "mwMW@…".contains(letter) { return 10.5 }
  if letter[0] is 'A'..='Z' { 8.2 } else { 6.7 }
}
