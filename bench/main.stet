// Times `locate` on rigs of several sizes, with the default options, and some with a least
// distance.

import math { tau }
import random { Rng }
import sightlines { Camera, Lens, Options, Sighting, locate }
import vectors { vec2, vec3 }

// `noise` is a standard deviation in pixels, and `mismatched` is the share of sightings that are
// somewhere else altogether. Each camera also has `decoys` more of those. The cameras are about 6
// from the markers.
data Workload {
  cameras: Size,
  markers: Size,
  noise: F64,
  mismatched: F64,
  decoys: Size = 0,
  min_distance: F64 = 0.0,
}

const workloads = [
  Workload { cameras: 2, markers: 100_000, noise: 0.3, mismatched: 0.0 },
  Workload { cameras: 8, markers: 100_000, noise: 0.3, mismatched: 0.0 },
  Workload { cameras: 8, markers: 20_000, noise: 0.3, mismatched: 0.2 },
  Workload { cameras: 8, markers: 20_000, noise: 1.0, mismatched: 0.2 },
  Workload { cameras: 8, markers: 500, noise: 0.3, mismatched: 0.2, decoys: 5 },
  Workload { cameras: 30, markers: 2_000, noise: 0.3, mismatched: 0.2 },
  Workload { cameras: 30, markers: 200, noise: 1.0, mismatched: 0.2 },
  Workload { cameras: 100, markers: 100, noise: 0.3, mismatched: 0.2 },
  Workload { cameras: 100, markers: 20, noise: 1.0, mismatched: 0.2 },
  Workload { cameras: 1_000, markers: 3, noise: 0.3, mismatched: 0.2 },
  Workload { cameras: 1_000, markers: 3, noise: 1.0, mismatched: 0.2 },
  Workload { cameras: 8, markers: 100_000, noise: 0.3, mismatched: 0.0, min_distance: 0.5 },
  Workload { cameras: 8, markers: 20_000, noise: 0.3, mismatched: 0.2, min_distance: 0.5 },
  Workload { cameras: 8, markers: 2_000, noise: 0.3, mismatched: 0.2, min_distance: 6.0 },
  Workload { cameras: 100, markers: 10, noise: 0.3, mismatched: 0.2, min_distance: 6.0 },
  Workload { cameras: 1_000, markers: 3, noise: 0.3, mismatched: 0.2, min_distance: 0.5 },
  Workload { cameras: 1_000, markers: 1, noise: 0.3, mismatched: 0.2, min_distance: 6.0 },
]

fn main() {
  var rng = random.new(1)
  for workload in workloads { measure(edit rng, workload) }
}

fn measure(edit rng: Rng, workload: Workload) {
  lens = Lens { ..Lens.pinhole(1920, 1080, 1000.0), k1: -0.2, k2: 0.05 }
  cameras = List.filled_by(workload.cameras, i => {
    angle = tau * F64(i) / F64(workload.cameras + 1)
    position = vec3(angle.cos(), angle.sin(), 0.2 + 0.3 * rng.float()) * 6.0
    Camera.looking_at(position, vec3(0.0, 0.0, 0.0), vec3(0.0, 0.0, 1.0), lens)
  })

  markers = List.filled_by(workload.markers, _ => any_marker(edit rng, cameras, workload))
  options = Options { min_distance: workload.min_distance }
  start = Clock.monotonic()
  var unfinished = 0
  for sightings in markers {
    if locate(cameras, sightings, options).choice is :unfinished { unfinished += 1 }
  }

  micros = (Clock.monotonic() - start).float_seconds() * 1e6 / F64(workload.markers)
  Console.print("{workload}: {micros.to_fixed(1)} us a marker, {unfinished} unfinished")
}

fn any_marker(edit rng: Rng, cameras: [Camera], workload: Workload) -> List<Sighting> {
  point = vec3(rng.float(), rng.float(), rng.float())
  var sightings = List<Sighting>()
  for i, camera in cameras {
    exact = camera.project(point) else panic("every camera faces the marker")
    for candidate in 0..=workload.decoys {
      pixel = if candidate > 0 or rng.chance(workload.mismatched) {
        vec2(rng.float() * 1920.0, rng.float() * 1080.0)
      } else {
        exact + vec2(rng.normal(), rng.normal()) * workload.noise
      }

      sightings.push(Sighting { camera: i, pixel })
    }
  }

  sightings
}
