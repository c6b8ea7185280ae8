// Points and boxes, in pixels from the window's top left corner.
import page { Rect }

pub data Point { x: F64, y: F64 }

pub fn Point.distance_to(self, other: Point) -> F64 { (other.x - @x).hypot(other.y - @y) }

// A box has its left and top edges, so a point is in just one of two boxes that touch.
pub fn Point.is_in(self, box: Rect) -> Bool {
  box.x <= @x < box.x + box.width and box.y <= @y < box.y + box.height
}

pub fn box_of(id: Str) -> Rect { page.rect("#{id}") else panic("an element isn't drawn") }

// Moves the left and top edges out to whole pixels.
pub fn with_corner_rounded_down(box: Rect) -> Rect {
  (x, y) = (box.x.floor(), box.y.floor())
  Rect { x, y, width: box.x + box.width - x, height: box.y + box.height - y }
}
