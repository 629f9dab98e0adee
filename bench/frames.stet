// Times `locate_frame` on a motion capture stage, asking for three views and a least distance.

import math { tau }
import random { Rng }
import sightlines { Camera, Lens, Options, Sighting, Vector, locate_frame }
import vectors { vec2, vec3 }

// `hidden` is each view's chance of that, and `noise` is a standard deviation in pixels. Each
// camera also has `strays` dots that are of no marker, among the others. `doubled` is each dot's
// chance of having a spare, which is off by 1 pixel more each way, as a standard deviation.
data Workload {
  cameras: Size,
  markers: Size,
  frames: Size,
  hidden: F64 = 0.3,
  noise: F64 = 0.3,
  strays: Size = 0,
  doubled: F64 = 0.0,
  max_error: F64 = 2.0,
  min_spacing: F64 = 0.0,
}

const workloads = [
  Workload { cameras: 8, markers: 40, frames: 500 },
  Workload { cameras: 8, markers: 40, frames: 500, hidden: 0.0 },
  Workload { cameras: 8, markers: 40, frames: 100, strays: 20 },
  Workload { cameras: 8, markers: 40, frames: 100, noise: 1.0, max_error: 4.0 },
  Workload { cameras: 16, markers: 200, frames: 20 },
  Workload { cameras: 16, markers: 200, frames: 20, hidden: 0.0 },
  Workload { cameras: 16, markers: 200, frames: 5, strays: 100 },
  Workload { cameras: 16, markers: 200, frames: 5, noise: 1.0, max_error: 4.0 },
  Workload { cameras: 16, markers: 200, frames: 1, max_error: 10.0 },
  Workload { cameras: 16, markers: 1_000, frames: 1 },
  Workload { cameras: 100, markers: 40, frames: 1 },
  Workload { cameras: 100, markers: 3, frames: 1, noise: 1.0 },
  Workload { cameras: 1_000, markers: 1, frames: 1, strays: 1 },
  Workload { cameras: 8, markers: 40, frames: 500, min_spacing: 0.02 },
  Workload { cameras: 8, markers: 40, frames: 500, doubled: 0.1 },
  Workload { cameras: 8, markers: 40, frames: 500, doubled: 0.1, min_spacing: 0.02 },
  Workload { cameras: 8, markers: 40, frames: 20, doubled: 1.0 },
  Workload { cameras: 8, markers: 40, frames: 20, doubled: 1.0, min_spacing: 0.02 },
  Workload { cameras: 8, markers: 40, frames: 20, min_spacing: 0.2 },
  Workload { cameras: 8, markers: 40, frames: 20, min_spacing: 100.0 },
  Workload { cameras: 16, markers: 200, frames: 10, doubled: 0.1 },
  Workload { cameras: 16, markers: 200, frames: 10, doubled: 0.1, min_spacing: 0.02 },
  Workload { cameras: 16, markers: 40, frames: 2, doubled: 1.0 },
  Workload { cameras: 16, markers: 40, frames: 2, doubled: 1.0, min_spacing: 0.02 },
  Workload { cameras: 16, markers: 40, frames: 2, doubled: 1.0, min_spacing: 0.04 },
  Workload { cameras: 16, markers: 200, frames: 1, min_spacing: 0.2 },
  Workload { cameras: 16, markers: 200, frames: 1, min_spacing: 100.0 },
]

fn main() {
  var rng = random.new(1)
  for workload in workloads { measure(edit rng, workload) }
}

fn measure(edit rng: Rng, workload: Workload) {
  lens = Lens.pinhole(1920, 1080, 1100.0)
  cameras = List.filled_by(workload.cameras, i => {
    angle = tau * F64(i) / F64(workload.cameras)
    position = vec3(5.0 * angle.cos(), 5.0 * angle.sin(), 2.8)
    Camera.looking_at(position, vec3(0.0, 0.0, 1.0), vec3(0.0, 0.0, 1.0), lens)
  })

  frames = List.filled_by(workload.frames, _ => any_frame(edit rng, cameras, workload))
  Workload { max_error, min_spacing, .. } = workload
  options = Options { max_error, min_views: 3, min_distance: 0.5, min_spacing }
  start = Clock.monotonic()
  var found = 0, unfinished = 0
  for sightings in frames {
    frame = locate_frame(cameras, sightings, options)
    found += frame.markers.size
    if frame.is_unfinished { unfinished += 1 }
  }

  millis = (Clock.monotonic() - start).float_seconds() * 1e3 / F64(workload.frames)
  Console.print(
    "{workload}: {millis.to_fixed(1)} ms a frame, {found} found, {unfinished} unfinished"
  )
}

fn any_frame(edit rng: Rng, cameras: [Camera], workload: Workload) -> List<Sighting> {
  var points = List<Vector>()
  while points.size < workload.markers {
    point = any_point(edit rng)
    if points.all(other => (other - point).length() >= 0.05) { points.push(point) }
  }

  var sightings = List<Sighting>()
  for i, camera in cameras {
    seen = points.filter(_ => not rng.chance(workload.hidden))
    for point in seen + List.filled_by(workload.strays, _ => any_point(edit rng)) {
      exact = camera.project(point) else panic("every camera faces the stage")
      noise = vec2(rng.normal(), rng.normal()) * workload.noise
      sightings.push(Sighting { camera: i, pixel: exact + noise })
      if workload.doubled > 0.0 and rng.chance(workload.doubled) {
        spare = exact + noise + vec2(rng.normal(), rng.normal())
        sightings.push(Sighting { camera: i, pixel: spare })
      }
    }
  }

  sightings
}

// Returns a point in a box about the size of a person.
fn any_point(edit rng: Rng) -> Vector {
  vec3(rng.float() * 0.8 - 0.4, rng.float() * 0.5 - 0.25, rng.float() * 1.8)
}
