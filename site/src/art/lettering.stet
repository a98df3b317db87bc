// The plate's words reach the canvas through a port, since a test can't read words from pixels.
import browser
import ../vector { Vector }
import ./pen { Pen }

pub port Lettering {
  // Writes in the pen's own font and color, and squeezes the words if they're wider than
  // `max_width`.
  write(pen: Pen, words: Str, place: Vector, max_width: F64)
}

pub data CanvasLettering {}

pub CanvasLettering is Lettering {
  fn write(self, pen: Pen, words: Str, place: Vector, max_width: F64) {
    pen.fill_text(words, place.x, place.y, max_width)
  }
}
