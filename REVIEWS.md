# Reviews

## 2027-01-09, at 633c3f7
Two bugs, both with cameras that share a position, as photographs from one tripod do. Lenses are `Lens.pinhole(1920, 1080, 1000.0)`, and options that aren't named have their defaults.

### Bug 1: a mismatch is accepted, and gives a direction that's 33 degrees off
**Input.** Three cameras at `c` = (1, 2, 3), each made by `Camera.from_extrinsics(q, -q.rotate(c), lens)`, where `q` is `Quat.from_rotation_vector(vec3(0.0, a, 0.0))` for `a` = 0, 0.1 and 0.2. The sightings are (600, 539.5) in camera 0, (1300, 539.5) in camera 1 and (1415.8, 539.5) in camera 2. The last two are of one marker, and the first is a mismatch.

**Right answer.** The direction (0.2262, 0, 0.9741) from sightings 1 and 2, with sighting 0 rejected as 592 pixels off. With `min_views: 3`, unknown. SPEC.md has mismatches rejected, and rule 5 says that they don't move the answer. Those are the answers for the same cameras made by `Camera.new(c, q.inverse(), lens)`.

**What it did.** `locate` gives the mismatch's own direction, (-0.3383, 0, 0.9410), and says `:clear`. All three sightings are used, with errors under 0.07 pixels. Yet a point 10 units along that ray appears at x = 709 in camera 1 and 813 in camera 2, about 600 pixels from their sightings. `min_views: 3` and `locate_frame` give the same. With `min_distance: 0.000001`, `locate` is right.

It happens by chance too: with four such cameras and 40 random markers, 3 of 732 markers in 20 frames mixed up dots, against none by `Camera.new`. NOTES.md says that views which agree only within rounding "may also give only a direction". I count it all the same, since the direction is wrong and nothing warns of it. README.md only advises `min_distance` for cameras that see each other.

### Bug 2: a clean frame takes five minutes, where a fraction of a second would do
**Input.** Eight cameras, `Camera.looking_at(vec3(5.0, 0.0, 1.5), vec3(0.0, 0.2 * i - 0.7, 1.0), vec3(0.0, 0.0, 1.0), lens)` for `i` in `0..8`. Marker `k` is at (0, 0.2 * (k % 20) - 2, 0.1 * (k / 20)), by integer division, and every camera has its exact pixel. Call `locate_frame` with `min_views: 3`.

**Right answer.** One clear direction for each marker, in a finished frame, in about the time that it takes with camera `i` raised by `i` millimeters. README.md says that the time grows with the square of the sightings unless dots crowd, and these are about ten limits apart.

**What it did.** It grouped the dots rightly, but:

| Markers | One position | 1 mm apart |
|-|-|-|
| 100 | 8.6 s | 0.02 s |
| 200 | 63 s, and some markers say `:unfinished` | 0.07 s, all clear |
| 400 | 300 s, and none says `:clear` | 0.4 s, all clear |

Those times are with `min_distance: 0.5`, and 0 is as slow. Rigs that give positions suffer too. Two tripods with eight pictures each and 200 noisy markers took 24 s and ran out of trials, against 0.5 s with the pictures 1 mm apart.

### Known gaps, for the owner to decide
README.md or NOTES.md names each of these. The stage is like the one in bench/frames.stet, with three views asked for.
1. **A well-chosen spacing can trade twins for false markers far away,** since a twin's dots stay free (the open question in NOTES.md). README.md only warns of that for a spacing that's too wide. The table counts positions that are over 50 mm from any real marker, in 100 frames of 40 markers. Some were a meter away. The spacing added next to none that say `:clear`. Asking for four views cut the 358 to 13.

   | Cameras | Dots doubled | No spacing | 20 mm |
   |-|-|-|-|
   | 8 | a tenth | 1 | 1 |
   | 16 | a tenth | 15 | 32 |
   | 24 | a tenth | 15 | 99 |
   | 16 | 30% | 10 | 358 |
2. **A twin can come back as a clear direction.** With the cameras of the ticket on spacing, take A (960, 540), B (360, 540), C (960, 540), D (960, 540), A (961, 540) and C (959, 540), and a spacing of 0.1. The spare dots are listed as a second marker.
3. **A spacing can be far too slow for a recording.** With 32 cameras and 200 markers, 30% doubled dots took 18 s a frame at 20 mm, against 5 s with none. A spacing of 100 mm, which is too wide, took 35 s with no doubled dots, lost 41 markers and made 168 false ones. All of those frames said that they ran out of trials.
4. **By default, a camera's light beats a real marker.** With the same ticket's cameras, A (960, 740) and B (360, 740) are a marker, A (960, 540) and B (660, 540) are C's light, and C (1100, 300) is a stray. `locate` gives a clear position on C's lens, from three views.
5. **Cameras in line can give a direction that isn't the best fit,** without a warning. Of 20,000 such rigs, 34 fitted worse than the true marker, and none lost a view.

### Tried, with nothing found
- 24,000 small scenes against every subset of their dots, each fitted alone by `locate`, with the rules for order, twins and ties applied separately. They had rings, rails, flat rigs, near and far cameras, distortion, doubled dots, least distances and spacings.
- 30,000 odd scenes, each shuffled too: exact ties, dots on other cameras, NaN and huge pixels, units from 1e-150 to 1e150, far origins and extreme options. None panicked, and the order changed no estimate.
- 66,000 points through 4,000 lenses, against a separate projection, for `project`, `ray` and `search_line`. Poses by `from_extrinsics`, by hand.
- Large frames: grids before a rail, markers in the cameras' plane, stars, 100 photographs, cameras that see each other's lights, and every dot given twice.
- Empty input, and README.md's two examples from a project that adds the package.
