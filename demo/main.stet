// Finds a marker in a room with four cameras, and then shows what too few views can and can't say.

import sightlines { Camera, Lens, Location, Sighting, Vector, locate, search_line }
import vectors { vec2, vec3 }

fn main() {
  // The world is in meters, with z up. The first two cameras are side by side.
  lens = Lens { ..Lens.pinhole(1920, 1080, 1000.0), k1: -0.1 }
  (middle, up) = (vec3(0.0, 0.0, 1.0), vec3(0.0, 0.0, 1.0))
  places = [vec3(4.0, 0.0, 2.5), vec3(4.0, 0.05, 2.5), vec3(0.0, 4.0, 2.5), vec3(-3.0, -3.0, 2.5)]
  cameras = places.map(place => Camera.looking_at(place, middle, up, lens))

  // The marker is at (0.3, -0.2, 1.4). The last camera mistook a reflection for it.
  sightings = [
    Sighting { camera: 0, pixel: vec2(907.3, 470.1) },
    Sighting { camera: 1, pixel: vec2(906.7, 469.7) },
    Sighting { camera: 2, pixel: vec2(890.1, 436.8) },
    Sighting { camera: 3, pixel: vec2(1210.0, 610.0) },
  ]

  report("All four cameras", locate(cameras, sightings))

  found = locate(cameras, sightings[..2])
  report("Only the two that are side by side", found)
  if found.estimate is :direction(ray) {
    line = search_line(ray, cameras[2])
    if line.segments.first() is some(first) and line.segments.last() is some(last) {
      Console.print("  camera 2 should search from {rounded(first.from)} to {rounded(last.to)}")
      Console.print(
        "  its sighting is {line.distance(sightings[2].pixel).to_fixed(2)} px from that line"
      )
    }
  }
}

fn report(title: Str, found: Location) {
  Console.print(match found.estimate {
    :position(point) => "{title}: at {coordinates(point)}"
    :direction(ray) => "{title}: toward {coordinates(ray.direction)} from {coordinates(ray.origin)}"
    :unknown => "{title}: not found"
  })

  for used in found.used {
    Console.print("  used sighting {used.sighting}, {used.error.to_fixed(2)} px off")
  }

  for rejected in found.rejected {
    why = if rejected.reason is :too_far(error) {
      "{error.to_fixed(2)} px off"
    } else {
      "{rejected.reason}"
    }

    Console.print("  rejected sighting {rejected.sighting}, {why}")
  }
}

fn coordinates(v: Vector) -> Text { "({v.x.to_fixed(3)}, {v.y.to_fixed(3)}, {v.z.to_fixed(3)})" }

fn rounded(pixel: sightlines.Pixel) -> Text { "({pixel.x.to_fixed(1)}, {pixel.y.to_fixed(1)})" }
