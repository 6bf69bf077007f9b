// Where a press is on the screen. That's not a `Point`, which is in the picture or on the map.

// In the screen's pixels, from the window's top left corner.
pub data ScreenSpot { x: F64 = 0.0, y: F64 = 0.0 }

pub fn spot_of(event: PointerEvent) -> ScreenSpot {
  ScreenSpot { x: event.client_x, y: event.client_y }
}

pub fn ScreenSpot.distance_to(self, other: ScreenSpot) -> F64 { (other.x - @x).hypot(other.y - @y) }
