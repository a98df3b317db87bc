// The style sheet decides how much room the words and buttons leave for a drawing.
import page
import ./bounds { Bounds }

// Where an element is, in pixels from the window's top left corner.
pub fn room_of(selector: Str) -> Bounds? {
  box = try page.rect(selector)
  Bounds { left: box.x, top: box.y, right: box.x + box.width, bottom: box.y + box.height }
}
