# Reviews
Bugs 1 to 5 have since been mended, and tests/tripods.tests, tests/least_distance.tests and test/long_takes.stet have their cases.

## 2027-01-09, at 633c3f7
Two bugs, both with cameras that share a position, as photographs from one tripod do. Lenses are `Lens.pinhole(1920, 1080, 1000.0)`, and options that aren't named have their defaults.

### Bug 1: a mismatch is accepted, and gives a direction that's 33 degrees off
**Input.** Three cameras at `c` = (1, 2, 3), each made by `Camera.from_extrinsics(q, -q.rotate(c), lens)`, where `q` is `Quat.from_rotation_vector(vec3(0.0, a, 0.0))` for `a` = 0, 0.1 and 0.2. The sightings are (600, 539.5) in camera 0, (1300, 539.5) in camera 1 and (1415.8, 539.5) in camera 2. The last two are of one marker, and the first is a mismatch.

**Right answer.** The direction (0.2262, 0, 0.9741) from sightings 1 and 2, with sighting 0 rejected as 592 pixels off. With `min_views: 3`, unknown. SPEC.md has mismatches rejected, and rule 5 says that they don't move the answer. Those are the answers for the same cameras made by `Camera.new(c, q.inverse(), lens)`.

**What it did.** `locate` gives the mismatch's own direction, (-0.3383, 0, 0.9410), and says `:clear`. All three sightings are used, with errors under 0.07 pixels. Yet a point 10 units along that ray appears at x = 709 in camera 1 and 813 in camera 2, about 600 pixels from their sightings. `min_views: 3` and `locate_frame` give the same. With `min_distance: 0.000001`, `locate` is right.

It happens by chance too: with four such cameras and 40 random markers, 3 of 732 markers in 20 frames mixed up dots, against none by `Camera.new`. NOTES.md says that views which agree only within rounding "may also give only a direction". I count it all the same, since the direction is wrong and nothing warns of it. README.md only advises `min_distance` for cameras that see each other.

### Bug 2: a clean frame takes five minutes, where a fraction of a second would do
**Input.** Eight cameras, `Camera.looking_at(vec3(5.0, 0.0, 1.5), vec3(0.0, 0.2 * i - 0.7, 1.0), vec3(0.0, 0.0, 1.0), lens)` for `i` in `0..8`. Marker `k` is at (0, 0.2 * (k % 20) - 2, 0.1 * (k / 20)), by integer division, and every camera has its exact pixel. Call `locate_frame` with `min_views: 3`.

**Right answer.** One clear direction for each marker, in a finished frame, in about the time that it takes with camera `i` raised by `i` millimeters. README.md says that the time grows with the square of the sightings unless dots crowd, and these are about ten limits apart.

**What it did.** It grouped the dots rightly, but:

| Markers | One position | 1 mm apart |
|-|-|-|
| 100 | 8.6 s | 0.02 s |
| 200 | 63 s, and some markers say `:unfinished` | 0.07 s, all clear |
| 400 | 300 s, and none says `:clear` | 0.4 s, all clear |

Those times are with `min_distance: 0.5`, and 0 is as slow. Rigs that give positions suffer too. Two tripods with eight pictures each and 200 noisy markers took 24 s and ran out of trials, against 0.5 s with the pictures 1 mm apart.

### Known gaps, for the owner to decide
README.md or NOTES.md names each of these. The stage is like the one in bench/frames.stet, with three views asked for.
1. **A well-chosen spacing can trade twins for false markers far away,** since a twin's dots stay free (the open question in NOTES.md). README.md only warns of that for a spacing that's too wide. The table counts positions that are over 50 mm from any real marker, in 100 frames of 40 markers. Some were a meter away. The spacing added next to none that say `:clear`. Asking for four views cut the 358 to 13.

   | Cameras | Dots doubled | No spacing | 20 mm |
   |-|-|-|-|
   | 8 | a tenth | 1 | 1 |
   | 16 | a tenth | 15 | 32 |
   | 24 | a tenth | 15 | 99 |
   | 16 | 30% | 10 | 358 |
2. **A twin can come back as a clear direction.** With the cameras of the ticket on spacing, take A (960, 540), B (360, 540), C (960, 540), D (960, 540), A (961, 540) and C (959, 540), and a spacing of 0.1. The spare dots are listed as a second marker.
3. **A spacing can be far too slow for a recording.** With 32 cameras and 200 markers, 30% doubled dots took 18 s a frame at 20 mm, against 5 s with none. A spacing of 100 mm, which is too wide, took 35 s with no doubled dots, lost 41 markers and made 168 false ones. All of those frames said that they ran out of trials.
4. **By default, a camera's light beats a real marker.** With the same ticket's cameras, A (960, 740) and B (360, 740) are a marker, A (960, 540) and B (660, 540) are C's light, and C (1100, 300) is a stray. `locate` gives a clear position on C's lens, from three views.
5. **Cameras in line can give a direction that isn't the best fit,** without a warning. Of 20,000 such rigs, 34 fitted worse than the true marker, and none lost a view.

### Tried, with nothing found
- 24,000 small scenes against every subset of their dots, each fitted alone by `locate`, with the rules for order, twins and ties applied separately. They had rings, rails, flat rigs, near and far cameras, distortion, doubled dots, least distances and spacings.
- 30,000 odd scenes, each shuffled too: exact ties, dots on other cameras, NaN and huge pixels, units from 1e-150 to 1e150, far origins and extreme options. None panicked, and the order changed no estimate.
- 66,000 points through 4,000 lenses, against a separate projection, for `project`, `ray` and `search_line`. Poses by `from_extrinsics`, by hand.
- Large frames: grids before a rail, markers in the cameras' plane, stars, 100 photographs, cameras that see each other's lights, and every dot given twice.
- Empty input, and README.md's two examples from a project that adds the package.

## 2027-01-09, a second look, at b1789d3
Three more bugs, numbered on from those above, which are still open. One is a wrong answer at a narrow edge, and two are slow calls on many pictures. Lenses are `Lens.pinhole(1920, 1080, 1000.0)`, up is +z, and options that aren't named have their defaults. Times are from three or four runs at once on four cores.

### Bug 3: a marker at exactly the least distance loses its depth, or a view
**Input.** Cameras at (-1, -2, 2) and (4, 0, 0), each `looking_at` the origin, and each with the sighting (959.5, 539.5). The marker is at the origin, exactly 3 from camera 0. Use `min_distance: 3.0`.

**Right answer.** The position (0, 0, 0), from both views. The rays cross at 71 degrees, and NOTES.md says that exactly that distance is far enough. Its "give or take rounding" doesn't excuse this, since views that also agree farther away are all to be kept, and these agree with plenty of room. A `min_distance` of 2.999999, 3.000001 or 3.005 gives a position from both.

**What it did.** `locate` gives only a direction, and says `:clear`. With a third such camera at (2, 4, 4), `locate` gives a position but rejects sighting 0 as `:out_of_view`, while `locate_frame` uses all three and gives only a direction.

It seems to need exact pixels, so a user would meet it in a simulation or a test. It struck 7% of 54,000 rigs with whole-number positions, and 1.7% of 100,000 random ones. With 0.3 pixels of noise, it struck none of 100,000.

### Bug 4: a clean frame's time grows with the cube of the cameras
**Input.** A ring of `n` cameras, as from a video that circles an object. Camera `i` is at (5 cos a, 5 sin a, 2.8) for a = `tau * i / n`, `looking_at` (0, 0, 1). Each has one sighting, the exact pixel of (0, 0, 1.2). Call `locate_frame`.

**Right answer.** One clear marker, in seconds at most. README.md says that a frame's time grows with the square of the sightings unless dots crowd, and here each picture has one dot.

**What it did.** The answer is right, but twice the pictures take eight times as long:

| Pictures | `locate_frame` | `locate`, on the same input |
|-|-|-|
| 1,250 | 1.9 s | 1 ms |
| 2,500 | 15 s | 3 ms |
| 5,000 | 117 s | 12 ms |

With 40 markers and 0.3 pixels of noise, 250 pictures took 5 s, 500 took 35 s and 1,000 took 124 s. The last two ran out of trials.

### Bug 5: `locate` also takes cubic time, if the mismatches are of another marker
**Input.** The same ring. The first 60% of the cameras have the exact pixel of (0, 0, 1.2), and the rest have that of (0.3, 0.2, 0.8), as when a tracker slips to a neighbor. Call `locate`.

**Right answer.** The first marker, in about the time that it takes when the mismatches are random pixels. README.md only allows for the cube if many sightings are near the error limit, and here they're exact or far off.

**What it did.** It finds the marker, and says `:unfinished` for both kinds of mismatch, but:

| Pictures | Mismatches of one marker | Random mismatches |
|-|-|-|
| 1,250 | 2.4 s | 1.4 s |
| 2,500 | 16 s | 5.8 s |
| 5,000 | 129 s | 24 s |

Candidates do it too. With 1,000 pictures that each offer the same four markers, `locate` took 76 s and said `:unfinished`. `locate_frame` found all four, clear, in 5 s.

### More on bug 1
It reaches `search_line` too. With its cameras, the ray through (1300, 539.5) in camera 1 is a line 1,192 pixels long in camera 0, so any mismatch along it is at a distance of 0. By `Camera.new`, it's the single pixel (1191.7, 539.5).

### Another gap, for the owner to decide
**With many cameras, noise alone lists a marker twice.** The dots that fall just outside the limit agree with each other. That keeps the rules, but README.md only puts twins down to doubled dots, and advises a limit that's as tight as the noise allows. The table counts the markers too many in 10 frames of 40, on a stage like the one in bench/frames.stet. Three views are asked for, no dot is hidden or doubled, and the limit is 2 pixels. The frames with 64 cameras ran out of trials.

| Cameras | Noise in pixels | No spacing | 20 mm |
|-|-|-|-|
| 32 | 0.7 | 0 | 0 |
| 16 | 1 | 6, with 5 clear | 5, with 4 clear |
| 32 | 1 | 108, with 68 clear | 60, with 15 clear |
| 64 | 1 | 396, with 188 clear | 320, with 12 clear |

### Tried, with nothing else found
- 24,000 scenes of 3 to 12 cameras with mixed lenses, each run again with the cameras renumbered, with the world turned, moved and put in millimeters, and with 0 to 300 trials. Apart from bug 3, finished searches agreed, and `locate` never had fewer views than a true marker. With exact pixels, where rounding settles ties, the first two changes only compared `locate`'s count of views.
- 100,000 noisy rigs with the least distance just beyond the marker. In the 15 that lost a view, a separate search found no place for them all either.
- 15 million pixels in the pictures of 20,000 distorted lenses, from `project` back through `ray`, and 150,000 search lines through them.
- A camera that drives forward, a drone survey in map coordinates, a turntable, a hand-held burst and a stereo rail, with up to 1,000 pictures and three levels of noise.
- `SearchLine.distance` of NaN and infinite pixels, and demo/main.stet.
