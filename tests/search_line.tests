// A marker that's on a ray and in a camera's picture is on the search line, in any lens.

import random { Rng }
import sightlines { Lens, Pixel, Ray, search_line }
import vectors { vec2 }
import /src/scenes { aimed, any_lens, any_point }

// Returns a pixel of the picture, which is often right on an edge or in a corner.
fn any_pixel(edit rng: Rng, lens: Lens) -> Pixel {
  share = (vec2(rng.float(), rng.float()) * 1.5 - 0.25).map(each => each.clamp(1e-9, 1.0 - 1e-9))
  share.times(vec2(F64(lens.width), F64(lens.height))) - 0.5
}

fn expect_markers_on_their_lines(seed: u32) {
  var rng = random.new(seed)
  lens = any_lens(edit rng)
  camera = aimed(any_point(edit rng, 3.0), any_point(edit rng, 3.0), lens)
  for _ in 0..10 {
    pixel = any_pixel(edit rng, lens)
    sight = camera.ray(pixel) else continue  // The lens folds before this pixel.
    marker = sight.at((10.0).pow(6.0 * rng.float() - 3.0))

    // The ray may start almost at the marker, or far away on any side of the camera.
    way = any_point(edit rng, (10.0).pow(6.0 * rng.float() - 3.0))
    line = search_line(Ray { origin: marker - way, direction: way }, camera)
    expect line.distance(pixel) < 0.05
  }
}

test "a marker anywhere in the picture is on the line of any ray through it" (seed: u32) {
  expect_markers_on_their_lines(seed)
}

test "a line that only grazes the picture's edge or corner isn't cropped away" {
  expect_markers_on_their_lines(each(0, 1, 4, 5, 15))
}
