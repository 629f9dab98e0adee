# sightlines

A Stet package that recovers 3D points from where they appear in several known camera views, for motion capture or measuring from photographs. It rejects mismatched sightings, and gives only a direction when the views can't determine a depth. `locate` handles one marker, and `locate_frame` a whole frame of unlabelled dots.

Add it to your project with `stet add PATH/TO/THIS/FOLDER geometry/sightlines`. It uses `extra/space`, for rotations.

```stet
import geometry/sightlines { Camera, Lens, Sighting, locate, search_line }
import vectors { vec2, vec3 }

fn main() {
  lens = Lens.pinhole(1920, 1080, 1000.0)  // The width, height and focal length, in pixels.
  (middle, up) = (vec3(0.0, 0.0, 1.0), vec3(0.0, 0.0, 1.0))
  cameras = [vec3(4.0, 0.0, 2.5), vec3(0.0, 4.0, 2.5), vec3(-3.0, -3.0, 2.5)]
    .map(position => Camera.looking_at(position, middle, up, lens))

  found = locate(cameras, [
    Sighting { camera: 0, pixel: vec2(907.3, 469.8) },
    Sighting { camera: 1, pixel: vec2(890.1, 436.6) },
    Sighting { camera: 2, pixel: vec2(1210.0, 610.0) },  // This one is a mismatch.
  ])

  if found.choice is not :clear { Log.line("another set of views may agree as well") }
  for entry in found.rejected { Console.print("rejected sighting {entry.sighting}") }
  match found.estimate {
    :position(p) => Console.print("at {p.x.to_fixed(2)} {p.y.to_fixed(2)} {p.z.to_fixed(2)}")
    :direction(ray) => Console.print("no depth, so search {search_line(ray, cameras[2]).segments}")
    :unknown => Console.print("too few views agree")
  }
}
```

That prints `rejected sighting 2` and `at 0.30 -0.20 1.40`. demo/main.stet is a longer example.

## Cameras
Conventions are OpenCV's. A camera's x is to the right, y is down and z is forward, and pixel (0, 0) is the middle of the top left pixel. The world is right-handed, in any unit.

| Call | What it does |
|-|-|
| `Lens { width, height, fx, fy, cx, cy }` | Describes a lens. The distortion values `k1`, `k2`, `p1`, `p2` and `k3` are 0 unless you give them. |
| `Camera.new(position, orientation, lens)` | Makes a camera. `orientation` is a `space.Quat` that turns the camera's axes into the world's. |
| `Camera.from_extrinsics(rotation, translation, lens)` | Makes one from a world-to-camera pose. For OpenCV's `rvec`, use `Quat.from_rotation_vector`. |
| `Camera.looking_at(position, target, up, lens)` | Makes one that's aimed at a point. |
| `camera.project(point)` | Returns a point's pixel, or none if it's behind the camera or beyond the lens's reach. |
| `camera.ray(pixel)` | Returns the sight line through a pixel. |

**Cameras whose positions differ only by rounding are at one place,** as photographs from one tripod are, however you gave their poses. Their views agree only if their rays point the same way, and give no depth by themselves. A ray from one is a single pixel to search in another. The line is drawn where the differences in x, y and z add up to 2e-14 of `|x| + |y| + |z|`, which is a tenth of a micrometer at 5,000 km from the origin. Cameras that are any farther apart can give a depth.

**Set `min_distance` if cameras are only nearly together,** as they are when a tripod's poses were estimated one by one, or stored with few digits. Rays that point quite different ways can meet just in front of such cameras, so a mismatch can agree there. Use at least 1,000 times the gap between them, for a limit of 2 pixels and a focal length of 1,000.

## Locating a marker
`locate(cameras, sightings, options)` handles one marker. It tries each pair of rays, keeps the largest set of views that agree, and moves the point to the least squared error that keeps all of them within the limit and at least `min_distance` from their cameras. A camera may offer several candidate sightings, of which at most one is used. It returns:

- `estimate`: a `:position`, a `:direction` if the rays are too close to parallel, or `:unknown` if too few views agree.
- `used`: the index and the error of each sighting that supports the estimate.
- `rejected`: the index of each other sighting, and a reason: `:too_far(pixels)`, `:out_of_view` if its camera can't see the answer or is too near to it, `:outdone` by another from its camera, `:no_ray` (as for a NaN) or `:no_agreement`.
- `choice`: `:clear`, or `:tied` if another set of as many views agrees, or `:unfinished` if the search ran out of trials.

| Option | Default | Meaning |
|-|-|-|
| `max_error` | 2.0 | How many pixels a sighting that's used may be from where the answer appears |
| `min_angle_degrees` | 1.0 | Rays that cross at less than this give only a direction |
| `min_views` | 2 | How many cameras have to agree. Two can't expose a mismatch that happens to be on the search line, so ask for 3 if you have them |
| `max_trials` | 20,000 | How many sets of views may be tried, after the pairs, to make sure that none is larger |
| `min_distance` | 0.0 | The least distance that a marker can be from a camera that sees it, in a straight line and in the world's units |
| `min_spacing` | 0.0 | The least distance between two positions in a frame, likewise. `locate` only checks that it's finite and at least 0 |

**Set `min_distance` if your cameras can see each other,** as motion capture cameras see each other's lights. A sighting of a camera's light agrees with any sighting at all by that camera, at a place right on its lens, and asking for three views doesn't stop that. For motion capture, try half a meter: `Options { min_distance: 0.5 }` if your unit is the meter, or 500 if it's the millimeter. Keep it under the nearest that a real marker gets, since a camera that's nearer loses its view. Exactly that distance is far enough. A camera that isn't used puts no limit on the answer, so two others that both sight its light still locate that light.

The search is fast, and isn't exact. It can miss the largest set or the best fit, without a warning, where cameras are in line with the marker or a lens is about to fold. It can also miss a place that's far enough, if cameras on opposite sides leave only a sliver of room. At the default limit, that takes a marker within about 0.001% of `min_distance` from them, and a wider limit makes it likelier.

`search_line(ray, camera)` returns the part of a ray that's in a camera's picture, as `segments` from near to far, which follow the lens's distortion. Its `distance(pixel)` says how far a candidate is from it.

## Finding every marker in a frame
`locate_frame(cameras, sightings, options)` is for sightings that don't say which marker they're of. It takes the same input as `locate`, and fails on the same bad input.

```stet
import geometry/sightlines { Camera, Lens, Options, Sighting, locate_frame }
import vectors { vec2, vec3 }

fn main() {
  lens = Lens.pinhole(1920, 1080, 1000.0)
  (middle, up) = (vec3(0.0, 0.0, 1.0), vec3(0.0, 0.0, 1.0))
  cameras = [vec3(4.0, 0.0, 2.5), vec3(0.0, 4.0, 2.5), vec3(-3.0, -3.0, 2.5)]
    .map(position => Camera.looking_at(position, middle, up, lens))

  dots = [
    Sighting { camera: 0, pixel: vec2(907.6, 469.6) },
    Sighting { camera: 0, pixel: vec2(980.1, 588.7) },
    Sighting { camera: 1, pixel: vec2(1052.4, 634.1) },
    Sighting { camera: 1, pixel: vec2(890.0, 436.5) },
    Sighting { camera: 2, pixel: vec2(1210.0, 610.0) },  // This one is a reflection.
    Sighting { camera: 2, pixel: vec2(1039.2, 449.1) },
    Sighting { camera: 2, pixel: vec2(879.5, 640.2) },
  ]

  options = Options { min_views: 3, min_distance: 0.5, min_spacing: 0.02 }
  frame = locate_frame(cameras, dots, options)
  if frame.is_unfinished { Log.line("some markers may be wrong or missing") }
  for marker in frame.markers {
    if marker.choice is :tied { Log.line("another set of views agrees as well") }
    match marker.estimate {
      :position(p) => Console.print("at {p.x.to_fixed(2)} {p.y.to_fixed(2)} {p.z.to_fixed(2)}")
      :direction(ray) => Console.print("no depth, toward {ray.direction}")
    }
  }

  for entry in frame.leftovers { Console.print("left over sighting {entry.sighting}") }
}
```

That prints `at 0.30 -0.20 1.40`, `at -0.40 0.10 0.60` and `left over sighting 4`.

The largest set of views that agree is the first marker. Of sets that are as large, the one with less squared error goes first. The next is chosen likewise from the sightings that are still free, until no set of `min_views` cameras agrees, apart from the twins that are described below. So where two markers make one dot in a camera, the earlier one gets it, and the later one needs enough other views. It returns:

- `markers`, in that order. Each has:
  - `estimate`: a `:position` or a `:direction`, which is the best fit of its own sightings.
  - `used`: the index and the error of each of those.
  - `choice`: `:clear`, or `:unfinished` if its search ran out of trials, or `:tied` if it has a rival. That's a different set of as many views that agrees, shares a sighting with it, and needs none from a marker with more views. A twin can be a rival.
- `leftovers`: the index of each other sighting, and a reason: `:no_ray`, `:outdone(marker)` or `:no_agreement`. A sighting is outdone if it's within the limit of a marker that uses another from its camera, and `marker` is the index of the first such one.
- `is_unfinished`: whether any search ran out of trials, even one that found no marker. `max_trials` is for each marker, for each search among a twin's sightings, and once more to make sure that none is left.

**Ask for three views if three cameras usually see each marker,** and above all if there are stray dots. Any two dots whose rays happen to meet make a marker of two views. With 8 cameras, 40 markers and 5 strays in each picture, two views gave about 50 markers a frame, and three gave about 40. The cost is any marker that's left with only two. With many strays, three can meet by chance too, so ask for more.

**Set `min_spacing` if a marker can come through as two dots,** as a partly covered one often does. If `min_views` cameras each report it twice, the spare dots agree on a twin beside it. With no spacing, that's listed as a marker, and may say `:clear`. With one, a position that's nearer than `min_spacing` to an earlier marker's is a twin, and isn't listed. The earlier marker stays just as it is. A twin makes no twins of its own, and a direction is never a twin and makes none. A twin's sightings stay free for later markers, and are otherwise left over.

Choose a little under the nearest that two real markers' centers ever get, to allow for the error in their positions. For balls, that's never less than a ball's width: try `min_spacing: 0.02` for 20 mm balls if your unit is the meter, and a little less if they can touch. Go wider if you know that they stay farther apart.
- **A spacing that's too wide loses real markers,** without a warning. Of two that are nearer, the one with fewer views or more error is taken for a twin. Its dots are then strays, which can meet others by chance and make false markers.
- **One that's too narrow lets twins through.** Spare dots that agree just beyond the spacing, or only on a direction, are a marker like any other. That goes for a few of a twin's dots too, even if all of them together are too near. So it should be several times what a pixel covers at the markers.
- **Even a well-chosen one can trade twins for false markers,** since a twin's dots stay free and can meet others by chance. Asking for more views helps. With 16 cameras, 40 markers, 30% of the dots doubled and three views, 20 frames had 7 false markers with no spacing, and 116 at 20 mm. Four views cut those to 6.

With 8 cameras 5 m away, 40 markers, three views asked for and a tenth of the dots doubled, 100 frames had 59 markers too many. A spacing of 10 mm left 18 of those, and 20 mm left 3. Neither lost a real one.

Some things the dots can't settle:
- **Two cameras can pair the wrong dots,** if two markers are on the same search line. The pairing with less error goes first, right or wrong, and a wrong first pairing makes the second wrong too. Both then say `:tied`. A third view usually settles it.
- **A camera's light is a marker like any other,** if enough other cameras see it.

The search isn't exact. It fits views as `locate` does, and can fall short in the same places: where cameras are in line with a marker, a lens is about to fold, or `min_distance` leaves only a sliver of room. It may then lose a view, a tie or a marker, without a warning.

## Speed
On one core, bench/main.stet measured 4 µs for a marker with 8 good views. With a fifth of the sightings mismatched, it was 55 µs for 8 views, 0.6 ms for 30, 6 ms for 100 and 0.5 s for 1,000. The time grows with the square of the sightings, and up to the cube if many are near the error limit. Mismatches that are all of another marker cost no more than random ones: a tracker that slips for two fifths of 2,500 pictures takes 2.5 s, and 1,000 pictures with four candidates each take 6 s. By 1,000 views the default trials often run out. With many candidates for each camera, they can run out at about 200 sightings, since making sure takes a trial for each pair.

`min_distance` costs next to nothing until fits come too near. If it's about as large as the cameras' distance from the marker, or larger, a call can take 3 to 70 times as long as one with mismatches.

For whole frames, bench/frames.stet measured these times, on one core of a machine where the 8 good views above take 7 µs. The markers are in a box about the size of a person, 5 m from a ring of cameras. Unless a row says otherwise, 30% of the views are hidden, the noise is 0.3 pixels and the limit is 2. The default trials were enough for all but the last row.

| Frame | 8 cameras, 40 markers | 16 cameras, 200 markers |
|-|-|-|
| As above | 2.5 ms | 0.15 s |
| No views hidden | 4.7 ms | 0.24 s |
| Noise of 1 pixel, and a limit of 4 | 4.1 ms | 0.7 s |
| Half as many strays as markers in each picture | 7.1 ms | 1.1 s |
| A limit of 10 pixels | | 26 s |

The time grows with the square of the sightings, and faster as the dots crowd to within a few limits of each other: 1,000 markers in that box took 10 s with 16 cameras. So keep `max_error` as tight as your noise allows. One marker in a video of 5,000 pictures takes 2 s. Markers that pass in front of each other do crowd, though: 40 in that box, in 1,000 pictures, took two minutes and ran out of trials. Pictures from one tripod cost about the same as ones that are a little apart.

`min_spacing` costs little while twins are few, or have few views. In these frames, real markers are at least 50 mm apart, and a spare dot is about a pixel from its own.

| Frame | No spacing | With a spacing |
|-|-|-|
| 8 cameras, 40 markers, a tenth of the dots doubled | 2.1 ms | 2.3 ms at 20 mm |
| 16 cameras, 200 markers, a tenth doubled | 0.15 s | 0.15 s at 20 mm |
| 8 cameras, 40 markers, every dot doubled | 13 ms | 74 ms at 20 mm |
| 16 cameras, 40 markers, every dot doubled | 85 ms | 0.5 s at 40 mm, and 4 s at 20 mm |
| 8 cameras, 40 markers, a spacing that's too wide | 2.3 ms | 2.8 ms at 200 mm |
| 16 cameras, 200 markers, a spacing that's too wide | 0.15 s | 4.6 s at 200 mm |

What's slow is a twin that has a dozen views or more, and is only just inside the spacing, since any few of them might agree outside it. The two times that are over a second ran out of trials, and those frames said so.

## What's proved
These hold for every call that returns. The rules on error, distance, depth, cameras and spacing are checked on every call, against the answer itself. What's proved is that no answer gets past those checks, whatever the search does. A position that fails them gives way to a direction. If that fails too, `locate` says `:unknown`. `locate_frame` panics then, or if two positions are too near, which only a bug could cause.

For every position or direction, from `locate` or `locate_frame`:
- It has at least `min_views` sightings, each from a different camera.
- A position is in front of every camera that supports it, and at least `min_distance` from it. In each, the error that's reported is the distance from the sighting to `camera.project(position)`, and is within the limit.
- A direction's ray starts at the lowest-numbered camera that's used. Some one place on it, perhaps infinitely far away, keeps that same rule. You aren't told where that place is, and with a `min_distance` of 0 it may be right at a lens. So the rest of the ray may be far from the other cameras' sightings. Cameras at one place may be taken to see it from the very same point.
- A position has two sightings whose rays give it a depth. Call the angle that the error limit allows a ray its blur. The two rays don't start at one place, they're at least `min_angle_degrees` from parallel, they cross at more than their two blurs together, and each misses the other's camera by more than its blur.

For `locate`:
- Every sighting is listed exactly once, as used or rejected, and both lists are in the caller's order. An unknown estimate uses none.
- If there's a position or a direction, each rejected sighting has its true reason. One that's within the limit is only rejected if it has no ray, or the answer is too near to its camera, or its camera has a used one that's at least as close.
- If the estimate is unknown, each sighting is `:no_ray` if it has no ray, and otherwise `:no_agreement`.

For `locate_frame`:
- No sighting supports two markers. Each is listed exactly once, under one marker or as left over, and each of those lists is in the caller's order.
- No two positions are nearer to each other than `min_spacing`.
- A leftover is `:no_ray` just when it has no ray, and `:outdone` just when a marker outdoes it. It then names the first such marker. For a direction, that goes by the place above. Any other leftover is `:no_agreement`, even a twin's.

Both calls fail exactly when an option is out of range or a sighting names a camera that isn't there. A camera keeps the lens values that it's given, and also the position, if it's given one. No index or integer sum in the package can fail.

The proofs leave out three things, which are only tested:
- **The camera model.** They take `project`, `project_direction`, `ray` and the camera's axes as they are.
- **The size of a blur.**
- **The search.** It isn't proved that a marker is found, that it has the most views or the least error, or that its `choice` is right. Nor is it proved that a direction's rays are close to parallel, or that sightings with `:no_agreement` really agree on nothing. For a frame, the same goes for the markers' order, and for the spacing removing only twins.

## What's only tested
- That a camera's pixels and rays are those of OpenCV's model, however it was made. They're compared with a separate writing of that model and with a sum done by hand, but not with OpenCV itself.
- That a marker is found, that its set of views is the largest, that it has the least error, and that ties are reported. For both positions and directions, `locate` is compared with a model that tries every set of sightings by its own projection and solver. That's for five cameras with mild lenses, seven sightings, and limits from 0.02 to 10 pixels. Larger and more awkward rigs are tested with known markers: near where a lens folds, in line, at distances that differ by up to 30,000 times, and far from the world's origin. The search isn't perfect there. Of 6 million such rigs, 8 lost a good view, and 13 got a position with more error than the true marker has. So a long `stet test --for` can find one.
- That views which only agree too near neither win nor make a tie, and that views which also agree far enough away are kept, at their best fit there. That's compared with the same model, and tested with known markers that are right at the least distance, with exact pixels too, and with a ring of cameras that see each other's lights.
- That rays which can give a depth do give a position, that a search which runs out of trials says so, and that the order of the sightings doesn't change the estimate.
- That cameras at one place give the same marker, frame and search line by their world-to-camera poses as by their positions, and that a direction suits every picture from its own tripod that it uses. That a clean frame from one tripod or two doesn't run out of trials.
- That the time for a long video grows no faster than the square of its sightings. test/long_takes.stet times several kinds, each at two lengths.
- That a blur covers every ray within the error limit, so that noise doesn't give a depth to a marker that's infinitely far away. That's for limits up to 200 pixels, in lenses that may fold inside their pictures, with one focal length up to four times the other.
- That a marker on a ray is within 0.05 pixels of the search line, out to the picture's edges and corners, and that the line only goes where the ray does.
- That a frame's markers are the ones that the rules give, in their order, at their best fits and with their ties. That's compared with the same model, for five cameras and three markers whose dots mix, and with locating one marker at a time. On a stage with 8 cameras and 40 markers, 100 frames gave 3,959 of the 3,966 markers that three cameras saw, to within 2 cm, and nothing false.
- That `locate` finds nothing among the leftovers of a frame that's finished and has no spacing, that a marker's trials are its own, that a frame which runs out of them says so, and that the order of the sightings changes neither the estimates nor their order.
- That a spacing gives the markers and the ties that the rules give, by the same model, which asks `locate` which sets have a depth. That a frame with no twins gets the same answer as with no spacing, that a finished frame's leftovers agree on nothing but twins, and that `locate` takes no notice of the spacing.
