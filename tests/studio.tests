// A small studio whose pixels are round numbers, for cases that are worked out by hand.

import sightlines { Camera, Lens }
import vectors { vec3 }
import /src/scenes { aimed }

// The cameras' numbers. A and B are side by side, C faces A, and D looks across them.
pub const a = 0
pub const b = 1
pub const c = 2
pub const d = 3

pub fn studio() -> List<Camera> {
  lens = Lens { width: 1920, height: 1080, fx: 1000.0, fy: 1000.0, cx: 960.0, cy: 540.0 }
  [(5.0, 0.0, 0.0), (5.0, 3.0, 3.0), (-5.0, 0.0, 0.0), (0.0, -5.0, 0.0)].map(((x, y, aim)) => {
    aimed(vec3(x, y, 2.0), vec3(0.0, aim, 2.0), lens)
  })
}
