# sightlines

A Stet package that recovers 3D points from where they appear in several known camera views, for motion capture or measuring from photographs. It rejects mismatched sightings, and gives only a direction when the views can't determine a depth.

Add it to your project with `stet add PATH/TO/THIS/FOLDER geometry/sightlines`. It uses `extra/space`, for rotations.

```stet
import geometry/sightlines { Camera, Lens, Sighting, locate, search_line }
import vectors { vec2, vec3 }

fn main() {
  lens = Lens.pinhole(1920, 1080, 1000.0)  // The width, height and focal length, in pixels.
  (middle, up) = (vec3(0.0, 0.0, 1.0), vec3(0.0, 0.0, 1.0))
  cameras = [vec3(4.0, 0.0, 2.5), vec3(0.0, 4.0, 2.5), vec3(-3.0, -3.0, 2.5)]
    .map(position => Camera.looking_at(position, middle, up, lens))

  found = locate(cameras, [
    Sighting { camera: 0, pixel: vec2(907.3, 469.8) },
    Sighting { camera: 1, pixel: vec2(890.1, 436.6) },
    Sighting { camera: 2, pixel: vec2(1210.0, 610.0) },  // This one is a mismatch.
  ])

  if found.choice is not :clear { Log.line("another set of views may agree as well") }
  for entry in found.rejected { Console.print("rejected sighting {entry.sighting}") }
  match found.estimate {
    :position(p) => Console.print("at {p.x.to_fixed(2)} {p.y.to_fixed(2)} {p.z.to_fixed(2)}")
    :direction(ray) => Console.print("no depth, so search {search_line(ray, cameras[2]).segments}")
    :unknown => Console.print("too few views agree")
  }
}
```

That prints `rejected sighting 2` and `at 0.30 -0.20 1.40`. demo/main.stet is a longer example.

## Cameras
Conventions are OpenCV's. A camera's x is to the right, y is down and z is forward, and pixel (0, 0) is the middle of the top left pixel. The world is right-handed, in any unit.

| Call | What it does |
|-|-|
| `Lens { width, height, fx, fy, cx, cy }` | Describes a lens. The distortion values `k1`, `k2`, `p1`, `p2` and `k3` are 0 unless you give them. |
| `Camera.new(position, orientation, lens)` | Makes a camera. `orientation` is a `space.Quat` that turns the camera's axes into the world's. |
| `Camera.from_extrinsics(rotation, translation, lens)` | Makes one from a world-to-camera pose. For OpenCV's `rvec`, use `Quat.from_rotation_vector`. |
| `Camera.looking_at(position, target, up, lens)` | Makes one that's aimed at a point. |
| `camera.project(point)` | Returns a point's pixel, or none if it's behind the camera or beyond the lens's reach. |
| `camera.ray(pixel)` | Returns the sight line through a pixel. |

## Locating a marker
`locate(cameras, sightings, options)` handles one marker. It tries each pair of rays, keeps the largest set of views that agree, and moves the point to the least squared error that keeps all of them within the limit and at least `min_distance` from their cameras. A camera may offer several candidate sightings, of which at most one is used. It returns:

- `estimate`: a `:position`, a `:direction` if the rays are too close to parallel, or `:unknown` if too few views agree.
- `used`: the index and the error of each sighting that supports the estimate.
- `rejected`: the index of each other sighting, and a reason: `:too_far(pixels)`, `:out_of_view` if its camera can't see the answer or is too near to it, `:outdone` by another from its camera, `:no_ray` (as for a NaN) or `:no_agreement`.
- `choice`: `:clear`, or `:tied` if another set of as many views agrees, or `:unfinished` if the search ran out of trials.

| Option | Default | Meaning |
|-|-|-|
| `max_error` | 2.0 | How many pixels a sighting that's used may be from where the answer appears |
| `min_angle_degrees` | 1.0 | Rays that cross at less than this give only a direction |
| `min_views` | 2 | How many cameras have to agree. Two can't expose a mismatch that happens to be on the search line, so ask for 3 if you have them |
| `max_trials` | 20,000 | How many sets of views may be tried, after the pairs, to make sure that none is larger |
| `min_distance` | 0.0 | The least distance that a marker can be from a camera that sees it, in a straight line and in the world's units |

**Set `min_distance` if your cameras can see each other,** as motion capture cameras see each other's lights. A sighting of a camera's light agrees with any sighting at all by that camera, at a place right on its lens, and asking for three views doesn't stop that. For motion capture, try half a meter: `Options { min_distance: 0.5 }` if your unit is the meter, or 500 if it's the millimeter. Keep it under the nearest that a real marker gets, since a camera that's nearer loses its view. A camera that isn't used puts no limit on the answer, so two others that both sight its light still locate that light.

The search is fast, and isn't exact. It can miss the largest set or the best fit, without a warning, where cameras are in line with the marker or a lens is about to fold. It can also miss a place that's far enough, if cameras on opposite sides leave only a sliver of room. At the default limit, that takes a marker within about 0.001% of `min_distance` from them, and a wider limit makes it likelier.

`search_line(ray, camera)` returns the part of a ray that's in a camera's picture, as `segments` from near to far, which follow the lens's distortion. Its `distance(pixel)` says how far a candidate is from it.

## Speed
On one core, bench/main.stet measured 4 µs for a marker with 8 good views. With a fifth of the sightings mismatched, it was 55 µs for 8 views, 0.6 ms for 30, 6 ms for 100 and 0.5 s for 1,000. The time grows with the square of the sightings, and up to the cube if many are near the error limit. By 1,000 views the default trials often run out. With many candidates for each camera, they can run out at about 200 sightings, since making sure takes a trial for each pair.

`min_distance` costs next to nothing until fits come too near. If it's about as large as the cameras' distance from the marker, or larger, a call can take 3 to 70 times as long as one with mismatches.

## What's proved
These hold for every call of `locate`. The error limit, the least distance, the rules on depth and the number of views are checked on every call, against the answer itself. What's proved is that no answer gets past those checks, whatever the search does.
- A position is in front of every camera that supports it, and at least `min_distance` from it. In each, the error that's reported is the distance from the sighting to `camera.project(position)`, and is within the limit.
- A direction's ray starts at the lowest-numbered camera that's used. It points at a place, perhaps infinitely far away, that's in front of every supporting camera, is at least `min_distance` from it, and appears there with the reported error, within the limit.
- A position is only given if two of the used sightings' rays, by `camera.ray`, keep three rules. They're at least the least angle from parallel, they cross at more than their two blurs together, and each misses the other's camera by more than its blur. A ray's blur is the angle that the error limit allows it.
- A position or a direction has at least `min_views` sightings, each from a different camera. An unknown estimate uses none.
- Every sighting is listed exactly once, as used or rejected, and both lists are in the caller's order.
- Each rejected sighting has its true reason. One that has a ray is `:out_of_view` if the answer is too near to its camera. Otherwise, one that's within the limit of the answer is only rejected if its camera has a used one that's at least as close.
- The call fails exactly when an option is out of range or a sighting names a camera that isn't there.

A camera keeps the lens values that it's given, and also the position, if it's given one. No index or integer sum in the package can fail.

The proofs stop in three places. They take `project`, `project_direction`, `ray` and the camera's axes as they are. They take the size of a blur as it is. And they say nothing of the search: an answer of `:unknown`, a direction in place of a position, a smaller set of views or any `choice` could keep them all.

## What's only tested
- That a camera's pixels and rays are those of OpenCV's model, however it was made. They're compared with a separate writing of that model and with a sum done by hand, but not with OpenCV itself.
- That a marker is found, that its set of views is the largest, that it has the least error, and that ties are reported. For both positions and directions, `locate` is compared with a model that tries every set of sightings by its own projection and solver. That's for five cameras with mild lenses, seven sightings, and limits from 0.02 to 10 pixels. Larger and more awkward rigs are tested with known markers: near where a lens folds, in line, at distances that differ by up to 30,000 times, and far from the world's origin. The search isn't perfect there. Of 6 million such rigs, 8 lost a good view, and 13 got a position with more error than the true marker has. So a long `stet test --for` can find one.
- That views which only agree too near neither win nor make a tie, and that views which also agree far enough away are kept, at their best fit there. That's compared with the same model, and tested with known markers that are right at the least distance, and with a ring of cameras that see each other's lights.
- That rays which can give a depth do give a position, that a search which runs out of trials says so, and that the order of the sightings doesn't change the estimate.
- That a blur covers every ray within the error limit, so that noise doesn't give a depth to a marker that's infinitely far away. That's for limits up to 200 pixels, in lenses that may fold inside their pictures, with one focal length up to four times the other.
- That a marker on a ray is within 0.05 pixels of the search line, out to the picture's edges and corners, and that the line only goes where the ray does.
