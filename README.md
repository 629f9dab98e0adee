# sightlines

This Stet package recovers 3D points from where they appear in several known camera views, for motion capture or for measuring from photographs. It rejects mismatched sightings, and gives only a direction when the views can't determine a depth.

Add it to your project with `stet add PATH/TO/THIS/FOLDER geometry/sightlines`.

## Locating one marker
```stet
import geometry/sightlines { Camera, Lens, Sighting, locate, search_line }
import vectors { vec2, vec3 }

fn main() {
  lens = Lens.pinhole(1920, 1080, 1000.0)  // The width, height and focal length, in pixels.
  (middle, up) = (vec3(0.0, 0.0, 1.0), vec3(0.0, 0.0, 1.0))
  cameras = [vec3(4.0, 0.0, 2.5), vec3(0.0, 4.0, 2.5), vec3(-3.0, -3.0, 2.5)]
    .map(position => Camera.looking_at(position, middle, up, lens))

  found = locate(cameras, [
    Sighting { camera: 0, pixel: vec2(907.3, 469.8) },
    Sighting { camera: 1, pixel: vec2(890.1, 436.6) },
    Sighting { camera: 2, pixel: vec2(1210.0, 610.0) },  // This one is a mismatch.
  ])

  if found.choice is not :clear { Log.line("another set of views may agree as well") }
  for entry in found.rejected { Console.print("rejected sighting {entry.sighting}") }
  match found.estimate {
    :position(p) => Console.print("at {p.x.to_fixed(2)} {p.y.to_fixed(2)} {p.z.to_fixed(2)}")
    :direction(ray) => Console.print("no depth, so search {search_line(ray, cameras[2]).segments}")
    :unknown => Console.print("too few views agree")
  }
}
```

That prints `rejected sighting 2` and `at 0.30 -0.20 1.40`. demo/main.stet is a longer example.

`locate` keeps the largest set of views that agree, and moves the point to the least squared error that the options allow. A camera may offer several candidate sightings, of which at most one is used. The answer has four parts:

- `estimate` is a `:position`, a `:direction` if the rays are too close to parallel, or `:unknown` if too few views agree.
- `used` has the index and the error of each sighting that supports the estimate.
- `rejected` has the index of each other sighting, and a reason. That's `:too_far(pixels)`, `:out_of_view` if its camera can't see the answer or is too near to it, `:outdone` by another from its camera, `:no_ray` (as for a NaN) or `:no_agreement`.
- `choice` is `:clear`, `:tied` if another set of as many views agrees, or `:unfinished` if the search ran out of trials. A tie goes to the set with less error.

`search_line(ray, camera)` returns the part of a ray that's in a camera's picture, as `segments` from near to far that follow the lens's distortion. Its `distance(pixel)` says how far a candidate is from it.

## Finding every marker in a frame
`locate_frame` takes the same input, for sightings that don't say which marker they're of.

```stet
import geometry/sightlines { Camera, Lens, Options, Sighting, locate_frame }
import vectors { vec2, vec3 }

fn main() {
  lens = Lens.pinhole(1920, 1080, 1000.0)
  (middle, up) = (vec3(0.0, 0.0, 1.0), vec3(0.0, 0.0, 1.0))
  cameras = [vec3(4.0, 0.0, 2.5), vec3(0.0, 4.0, 2.5), vec3(-3.0, -3.0, 2.5)]
    .map(position => Camera.looking_at(position, middle, up, lens))

  dots = [
    Sighting { camera: 0, pixel: vec2(907.6, 469.6) },
    Sighting { camera: 0, pixel: vec2(980.1, 588.7) },
    Sighting { camera: 1, pixel: vec2(1052.4, 634.1) },
    Sighting { camera: 1, pixel: vec2(890.0, 436.5) },
    Sighting { camera: 2, pixel: vec2(1210.0, 610.0) },  // This one is a reflection.
    Sighting { camera: 2, pixel: vec2(1039.2, 449.1) },
    Sighting { camera: 2, pixel: vec2(879.5, 640.2) },
  ]

  options = Options { min_views: 3, min_distance: 0.5, min_spacing: 0.02 }
  frame = locate_frame(cameras, dots, options)
  if frame.is_unfinished { Log.line("some markers may be wrong or missing") }
  for marker in frame.markers {
    if marker.choice is :tied { Log.line("another set of views agrees as well") }
    match marker.estimate {
      :position(p) => Console.print("at {p.x.to_fixed(2)} {p.y.to_fixed(2)} {p.z.to_fixed(2)}")
      :direction(ray) => Console.print("no depth, toward {ray.direction}")
    }
  }

  for entry in frame.leftovers { Console.print("left over sighting {entry.sighting}") }
}
```

That prints `at 0.30 -0.20 1.40`, `at -0.40 0.10 0.60` and `left over sighting 4`.

The first marker is the largest set of views that agree, and of sets that are as large, the one with less squared error. Each later one is chosen likewise from the sightings that are still free. A position that's nearer than `min_spacing` to an earlier marker's is a *twin*, which isn't listed, and whose sightings stay free. The answer has three parts:

- `markers` are in that order, each with its `estimate`, `used` and `choice`. An estimate is the best fit of its own sightings, and is never unknown. A marker is `:tied` if another agreeing set of as many views shares a sighting with it, and needs none from a marker with more views.
- `leftovers` has the index of each other sighting, and a reason. That's `:no_ray`, `:no_agreement`, or `:outdone(marker)` if it's within the limit of a marker that uses another sighting from its camera.
- `is_unfinished` says whether any search ran out of trials, even one that found no marker.

## Cameras, options and failures
The conventions are OpenCV's. A camera's x is to the right, y is down and z is forward, and pixel (0, 0) is the middle of the top left pixel. The world is right-handed, in any unit.

| Call | What it does |
|-|-|
| `Lens { width, height, fx, fy, cx, cy }` | It describes a lens. The distortion values `k1`, `k2`, `p1`, `p2` and `k3` are 0 unless you give them. |
| `Camera.new(position, orientation, lens)` | It makes a camera. `orientation` is a `Quat` from `extra/space`, which turns the camera's axes into the world's. |
| `Camera.from_extrinsics(rotation, translation, lens)` | It makes one from a world-to-camera pose. For OpenCV's `rvec`, use `Quat.from_rotation_vector`. |
| `Camera.looking_at(position, target, up, lens)` | It makes one that's aimed at a point. |
| `camera.project(point)` | It returns a point's pixel, or none if the point is behind the camera or beyond the lens's reach. |
| `camera.ray(pixel)` | It returns the sight line through a pixel, or none if there isn't one. |

| Option | Default | Range | Meaning |
|-|-|-|-|
| `max_error` | 2.0 | Over 0 | This is the *limit*: how many pixels a used sighting may be from where the answer appears. |
| `min_angle_degrees` | 1.0 | 0 to 90 | Rays that cross at less than this give only a direction. |
| `min_views` | 2 | At least 2 | This many cameras have to agree. |
| `max_trials` | 20,000 | At least 0 | Each search may try this many sets of views, after the pairs, to make sure that none is better. |
| `min_distance` | 0.0 | At least 0 | An answer is at least this far from each camera that supports it, in the world's units. |
| `min_spacing` | 0.0 | At least 0 | A frame's positions are at least this far apart. `locate` only checks its range. |

Making a camera fails with a `CameraError`. That's `:bad_position` if the position isn't finite, `:bad_orientation` if the rotation is zero or not finite or the aim is along `up` or at the camera itself, and `:bad_lens` if a value isn't finite or a size or focal length isn't positive.

`locate` and `locate_frame` fail with a `LocateError`. An option that's out of range or not finite has its own case, such as `:bad_max_error`, which prints as "max_error has to be finite and over 0". The first sighting that names a camera outside the list gives `:no_such_camera(index)`. A bad pixel never fails a call, and is only rejected.

## What's proved
These hold for every call that returns. The rules on cameras, error, distance, depth and spacing are checked on every call, and what's proved is that no answer gets past those checks. A position that fails them gives way to a direction. If that fails too, `locate` says `:unknown`. `locate_frame` panics then, or if two positions are too near, which only a bug could cause.

- Every sighting is listed exactly once, and each list of sightings is in the caller's order. None supports two markers, or an unknown estimate.
- A position or a direction has at least `min_views` sightings, each from a different camera.
- A position is in front of each of those cameras, and at least `min_distance` from it. Each reported error is the distance from the sighting to `camera.project(position)`, and is within the limit.
- A direction's ray starts at the lowest-numbered camera that's used, and some one place on it keeps that same rule. The place may be infinitely far away, and cameras at one place may be taken to see it from the very same point.
- A position has two rays that give it a depth. They don't start at one place, and are at least `min_angle_degrees` from parallel. They cross at more than their two *blurs* together, and each misses the other's camera by more than its blur, which is the angle that the limit allows a ray.
- Each sighting that `locate` rejects has its true reason. One that's within the limit is only rejected if it has no ray, its camera is too near, or its camera has a used one that's at least as close. With an unknown estimate, each that has a ray is `:no_agreement`.
- A leftover is `:no_ray` just when it has no ray, and `:outdone` just when a marker outdoes it, in which case it names the first such marker.
- No two positions in a frame are nearer to each other than `min_spacing`.
- Both calls fail exactly when an option is out of range or a sighting's camera isn't there. A camera keeps the lens and any position that it's given. No index or integer sum in the package can fail.

## What's only tested
- **The camera model isn't proved,** and the proofs take it as it is. Its pixels and rays are compared with a separate writing of OpenCV's model and with a sum done by hand, but not with OpenCV itself.
- **The search isn't proved.** That covers finding a marker at all, its having the most views and the least error, its `choice`, a frame's order, the spacing removing only twins, and `:no_agreement` meaning what it says. Both calls are compared with a slow model that has its own solver and tries every set of sightings, for five cameras with mild lenses. It asks `locate` only which sets have a depth. Larger and more awkward rigs are tested with known markers. With 8 cameras and 40 markers, 100 frames gave 3,959 of the 3,966 markers that three cameras saw, to within 2 cm, and nothing false.
- **The size of a blur isn't proved.** Tests show that it covers every ray within limits of up to 200 pixels, so that noise gives no depth to a star, and that rays which can give a depth do give a position.
- **Search lines aren't proved.** Tests show that a marker on a ray is within 0.05 pixels of the line, and that the line only goes where the ray does.
- Tests also show that the order of the sightings changes no estimate, that a tripod gives the same answers however its poses were given, and that a search which runs out says so. A script checks that a long video's time grows no faster than the square of its sightings.

## Choosing the options
**Fit `max_error` to your noise.** A wide limit is slow, but with many cameras, one that's too tight lists markers twice. With 32 cameras, 1 pixel of noise and three views, 10 frames of 40 markers had 128 too many at a limit of 2, and none at 4. A spacing only removes some of those.

**Ask for three views if three cameras usually see each marker,** and for more if there are many stray dots. Any two dots whose rays happen to meet make a marker of two views, so 40 markers with 5 strays in each of 8 pictures gave about 50. The cost is any marker that's left with too few views.

**Set `min_distance` if your cameras can see each other, or are nearly together.** Choose a little under the nearest that a marker gets, such as half a meter for motion capture, since a camera that's nearer loses its view.
- A sighting of a camera's light agrees with any sighting by that camera, right on its lens. Without a least distance, that can beat a real marker, even if you ask for three views.
- Rays that point quite different ways can meet just in front of cameras that are nearly together, as when a tripod's poses were estimated one by one. Use at least 1,000 times the gap, for a limit of 2 pixels and a focal length of 1,000.

**Set `min_spacing` if a marker can come through as two dots,** as a partly covered one often does. Otherwise its spare dots can be listed as another marker, which may say `:clear`. Choose a little under the nearest that two markers' centers get, such as a ball's width, and several times what a pixel covers there. With 8 cameras and a tenth of the dots doubled, 20 mm cut 59 extra markers to 3, and lost no real one.
- A spacing that's too wide loses real markers without a warning, and their dots can then make false ones.
- Spare dots that agree just beyond the spacing, or only on a direction, are still a marker, and may say `:clear`.
- Even a good spacing can trade twins for false markers far away, since a twin's dots stay free. With 16 cameras and 30% of the dots doubled, 20 frames had 7 false markers with no spacing, and 116 at 20 mm. Asking for four views cut those to 6.

## Known limits
- **The search isn't exact.** Where cameras are in line with a marker or a lens is about to fold, it can miss a view, a tie, a marker or the best fit, without a warning. In line, one or two directions in 1,000 fit worse than the true marker. Of 6 million awkward rigs, 8 lost a view and 13 got a worse position, so a long `stet test --for` can find one.
- **If cameras on all sides are each at exactly the least distance, a marker can lose a view or its depth.** It can also lose a view if cameras on opposite sides leave only a sliver of room. That's about 0.001% of `min_distance` at the default limit, and more at a wider one.
- **Cameras at one place give no depth by themselves,** and their views agree only if their rays point the same way. A ray from one is a single pixel to search in another. Cameras are at one place if their differences in x, y and z add up to at most 2e-14 of `|x| + |y| + |z|`, which is a tenth of a micrometer at 5,000 km from the origin.
- **A direction doesn't say where on its ray the views agree.** With no least distance, that may be right at a lens, and the rest of the ray may be far from the other cameras' sightings.
- **Two cameras can pair the wrong dots,** if two markers are on the same search line. Both markers then say `:tied`, and a third view usually settles it.
- **A dot that fits two markers goes to the earlier one,** so the later one needs enough other views.
- **A camera's light is a marker like any other** if enough other cameras see it, since a camera that isn't used puts no limit on the answer.
- **There's no fisheye model,** and a lens sees nothing beyond where its distortion folds back.
- **Views that only just agree may be lost.** That takes their agreeing only within 0.002% of the limit, or within the rounding of the world's coordinates, which can also cost a depth. A marker may also lose a view, or be placed too far away, if it's more than about 100,000 times nearer to one camera than to another.

## Speed
The time grows with the square of the sightings, and faster where many are near the limit or dots crowd together. These times are for one core, and most come from the programs in bench/.

`locate` takes 4 to 7 µs for 8 good views. With a fifth of them mismatched, it takes 55 µs for 8 views, 6 ms for 100 and 0.5 s for 1,000. The default trials often run out by 1,000 views, or by 200 sightings if each camera has many candidates. A `min_distance` that's as large as the cameras' distance from the marker can make a call 3 to 70 times slower.

For `locate_frame`, the markers are in a box the size of a person, 5 m from a ring of cameras. Unless a row says otherwise, 30% of the views are hidden, the noise is 0.3 pixels and the limit is 2. A star means that the default trials ran out.

| Frame | 8 cameras, 40 markers | 16 cameras, 200 markers |
|-|-|-|
| As above | 2.5 ms | 0.15 s |
| Noise of 1 pixel, and a limit of 4 | 4.1 ms | 0.7 s |
| Half as many strays as markers | 7.1 ms | 1.1 s |
| A limit of 10 | | 26 s* |
| A tenth of the dots doubled, and a spacing of 20 mm | 2.3 ms | 0.15 s |
| A spacing of 200 mm, which is too wide | 2.8 ms | 4.6 s* |

Crowds are slow. With 16 cameras, 1,000 markers took 10 s. One marker in a video of 5,000 pictures takes 2 s, but 40 that cross each other in 1,000 pictures took two minutes\*. Twins with a dozen views or more are slow too. At a spacing of 20 mm, 16 cameras and 40 markers with every dot doubled took 4 s\*, and 32 cameras and 200 markers with 30% doubled took 18 s\*.
