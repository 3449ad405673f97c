// How much room the window has. These widths match those in the style sheets.

var window_width = Window.size().0

pub live is_narrow = @window_width < 1000

// A phone gets narrower drawings, so that their text isn't shrunk.
pub live drawing_width = if @window_width < 700 { 420.0 } else { 880.0 }

task follow_window {
  loop {
    await Window.wait_for(["resize"])
    @window_width = Window.size().0
  }
}
