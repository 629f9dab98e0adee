// Small frames whose markers, ties and leftovers are known.

import sightlines {
  Camera, Frame, Leftover, LeftoverReason, Lens, Marker, Options, Sighting, Vector, locate,
  locate_frame,
}
import vectors { vec2, vec3 }
import /src/scenes { seen }
import ./answers { sets }
import ./studio { a, b, c, d, studio }

const middle: Vector = vec3(0.0, 0.0, 1.0)

// These are on a marker at `middle`.
fn the_three() -> List<Sighting> {
  [seen(a, 960.0, 740.0), seen(b, 360.0, 740.0), seen(c, 960.0, 740.0)]
}

fn finished(sightings: [Sighting], options: Options = Options {}) -> Frame {
  frame = locate_frame(studio(), sightings, options) catch e { panic("{e}") }
  expect not frame.is_unfinished
  frame
}

fn choices(frame: Frame) -> List<sightlines.Choice> { frame.markers.map(marker => marker.choice) }

fn left(sighting: Int, reason: LeftoverReason) -> Leftover { Leftover { sighting, reason } }

fn is_at(marker: Marker, point: Vector) -> Bool {
  marker.estimate is :position(found) and (found - point).length() < 0.001
}

fn is_from_a_toward(marker: Marker, direction: Vector) -> Bool {
  marker.estimate is :direction(ray)
    and ray.origin == studio()[a].position
    and (ray.direction - direction).length() < 0.001
}

test "two markers are found, and the other sightings are left over" {
  second = [seen(a, 1160.0, 440.0), seen(b, 560.0, 441.0), seen(c, 760.0, 440.0)]
  frame = finished(the_three() + second + [seen(c, 100.0, 100.0), seen(a, F64.nan(), 0.0)])
  expect sets(frame) == [[0, 1, 2], [3, 4, 5]]
  expect is_at(frame.markers[0], middle)
  expect is_at(frame.markers[1], vec3(-0.0016, 0.9998, 2.4984))
  expect choices(frame) == [:clear, :clear]
  expect frame.leftovers == [left(6, :no_agreement), left(7, :no_ray)]
}

test "two cameras that could pair their dots either way tie both markers, and a third settles it" {
  pairs = the_three()[..2] + [seen(a, 1160.0, 741.0), seen(b, 560.0, 742.0)]
  frame = finished(pairs)
  expect sets(frame) == [[0, 1], [2, 3]]
  expect is_at(frame.markers[0], middle)
  expect is_at(frame.markers[1], vec3(0.0, 1.0, 0.9925))
  expect choices(frame) == [:tied, :tied]

  settled = finished(pairs + [seen(c, 960.0, 740.0), seen(c, 760.0, 741.0)])
  expect sets(settled) == [[0, 1, 4], [2, 3, 5]]
  expect is_at(settled.markers[0], middle)
  expect is_at(settled.markers[1], vec3(0.0023, 1.0003, 0.9935))
  expect choices(settled) == [:clear, :clear]
}

test "a dot that fits two markers goes to the earlier one" {
  sightings = the_three() + [seen(d, 960.0, 740.0), seen(b, 210.0, 740.0), seen(d, 1160.0, 700.0)]
  frame = finished(sightings)
  expect sets(frame) == [[0, 1, 2, 3], [4, 5]]
  expect is_at(frame.markers[0], middle)
  expect is_at(frame.markers[1], vec3(1.0, 0.0, 1.2))
  expect choices(frame) == [:clear, :clear]

  strict = finished(sightings, Options { min_views: 3 })
  expect sets(strict) == [[0, 1, 2, 3]]
  expect strict.leftovers == [left(4, :no_agreement), left(5, :no_agreement)]
}

test "a spare sighting ties its marker, and is outdone there" {
  frame = finished(the_three() + [seen(a, 961.0, 740.0)])
  expect sets(frame) == [[0, 1, 2]]
  expect is_at(frame.markers[0], middle)
  expect choices(frame) == [:tied]
  expect frame.leftovers == [left(3, :outdone(0))]
}

test "a camera's light only makes a marker if there's no least distance" {
  sightings = the_three() + [seen(a, 960.0, 540.0), seen(c, 300.0, 900.0)]
  frame = finished(sightings, Options { min_distance: 0.5 })
  expect sets(frame) == [[0, 1, 2]]
  expect is_at(frame.markers[0], middle)
  expect choices(frame) == [:clear]
  expect frame.leftovers == [left(3, :no_agreement), left(4, :no_agreement)]

  lax = finished(sightings)
  expect sets(lax) == [[0, 1, 2], [3, 4]]
  expect is_from_a_toward(lax.markers[1], vec3(-1.0, 0.0, 0.0))
}

test "parallel rays give a direction" {
  frame = finished(the_three() + [seen(a, 1160.0, 440.0), seen(b, 1160.0, 440.0)])
  expect sets(frame) == [[0, 1, 2], [3, 4]]
  expect is_at(frame.markers[0], middle)
  expect is_from_a_toward(frame.markers[1], vec3(-0.9759, 0.1952, 0.0976))
  expect choices(frame) == [:clear, :clear]
}

test "too few sightings give no markers" {
  expect finished([]) == Frame { markers: [], leftovers: [], is_unfinished: false }

  frame = finished(the_three()[..1])
  expect frame.markers.is_empty()
  expect frame.leftovers == [left(0, :no_agreement)]
}

test "a bad option or camera index fails the call" {
  expect locate_frame(studio(), [], Options { max_error: 0.0 }) fails :bad_max_error
  expect locate_frame(studio(), [], Options { min_angle_degrees: 91.0 }) fails :bad_min_angle
  expect locate_frame(studio(), [], Options { min_views: 1 }) fails :bad_min_views
  expect locate_frame(studio(), [], Options { max_trials: -1 }) fails :bad_max_trials
  expect locate_frame(studio(), [], Options { min_distance: -1.0 }) fails :bad_min_distance
  expect locate_frame(studio(), the_three() + [seen(4, 0.0, 0.0)]) fails :no_such_camera(3)
}

test "a direction with less error comes before a position, and can outdo a sighting" {
  star = [seen(a, 1160.0, 440.0), seen(b, 1160.0, 440.0), seen(b, 1160.0, 441.0)]
  frame = finished([seen(a, 960.0, 740.0), seen(b, 360.0, 741.0)] + star)
  expect sets(frame) == [[2, 3], [0, 1]]
  expect frame.markers[0].estimate is :direction(_)
  expect choices(frame) == [:tied, :clear]
  expect frame.leftovers == [left(4, :outdone(0))]
}

test "spare sightings can agree on a twin, and a sighting that's near both is outdone at the first" {
  twin = [seen(a, 961.0, 740.0), seen(b, 361.0, 740.0)]
  frame = finished(the_three() + twin + [seen(a, 961.0, 741.0)])
  expect sets(frame) == [[0, 1, 2], [3, 4]]
  expect frame.leftovers == [left(5, :outdone(0))]

  // A set that needs the first marker's sightings is no rival of the smaller twin.
  expect choices(finished(the_three() + twin)) == [:tied, :clear]
}

test "a marker whose search runs out says so, as does its frame" {
  frame = locate_frame(studio(), the_three() + [seen(a, 961.0, 740.0)], Options { max_trials: 0 })
  expect choices(frame) == [:unfinished]
  expect frame.is_unfinished
  expect frame.markers[0].used.size == 3
}

test "a spacing that's negative, infinite or not a number fails both calls" {
  options = Options { min_spacing: each(-1.0, F64.infinity(), F64.nan()) }
  expect locate_frame(studio(), [], options) fails :bad_min_spacing
  expect locate(studio(), [], options) fails :bad_min_spacing
}

// The spare dots in A and B agree on a place 5 mm from `middle`.
fn doubled() -> List<Sighting> { the_three() + [seen(a, 961.0, 740.0), seen(b, 361.0, 740.0)] }

test "locating one marker takes no notice of the spacing" {
  expect locate(studio(), doubled(), Options { min_spacing: 100.0 }) == locate(studio(), doubled())
}

fn spaced(sightings: [Sighting], min_spacing: F64) -> Frame {
  finished(sightings, Options { min_spacing })
}

fn with_no_agreement(sightings: [Int]) -> List<Leftover> {
  sightings.map(sighting => left(sighting, :no_agreement))
}

test "a twin isn't listed, and its sightings are outdone at a marker that stays just as it is" {
  lax = spaced(doubled(), 0.0)
  expect sets(lax) == [[0, 1, 2], [3, 4]]
  expect is_at(lax.markers[0], middle) and is_at(lax.markers[1], vec3(0.0, 0.005, 1.0))
  expect choices(lax) == [:tied, :clear]

  frame = spaced(doubled(), 0.1)
  expect frame.markers == [lax.markers[0]]
  expect frame.leftovers == [left(3, :outdone(0)), left(4, :outdone(0))]
}

// Four views of `middle`, and three of a place 0.2 above it.
fn stacked() -> List<Sighting> {
  above = [seen(a, 960.0, 700.0), seen(b, 360.0, 700.0), seen(d, 960.0, 700.0)]
  the_three() + [seen(d, 960.0, 740.0)] + above
}

test "a spacing that's too wide loses a real marker" {
  narrow = spaced(stacked(), 0.19)
  expect sets(narrow) == [[0, 1, 2, 3], [4, 5, 6]]
  expect is_at(narrow.markers[0], middle) and is_at(narrow.markers[1], vec3(0.0, 0.0, 1.2))
  expect choices(narrow) == [:clear, :clear]

  wide = spaced(stacked(), 0.3)
  expect wide.markers == [narrow.markers[0]]
  expect wide.leftovers == with_no_agreement([4, 5, 6])
}

test "a twin makes no twins" {
  frame = spaced(stacked() + [seen(a, 960.0, 660.0), seen(b, 360.0, 660.0)], 0.3)
  expect sets(frame) == [[0, 1, 2, 3], [7, 8]]
  expect is_at(frame.markers[0], middle) and is_at(frame.markers[1], vec3(0.0, 0.0, 1.4))
  expect choices(frame) == [:clear, :clear]
  expect frame.leftovers == with_no_agreement([4, 5, 6])
}

test "of two sets that are as large, the one with more error is the twin" {
  above = [seen(a, 960.0, 700.0), seen(b, 360.0, 701.0), seen(d, 960.0, 700.0)]
  frame = spaced(above + [seen(a, 960.0, 740.0), seen(b, 360.0, 740.0), seen(d, 960.0, 740.0)], 0.3)
  expect sets(frame) == [[3, 4, 5]]
  expect is_at(frame.markers[0], middle)
  expect choices(frame) == [:clear]
  expect frame.leftovers == with_no_agreement([0, 1, 2])
}

test "directions are never twins" {
  stars = [440.0, 430.0].flat_map(y => [seen(a, 1160.0, y), seen(b, 1160.0, y)])
  frame = spaced(the_three() + stars, 100.0)
  expect sets(frame).sorted() == [[0, 1, 2], [3, 4], [5, 6]]
  expect is_at(frame.markers[0], middle)
  expect is_from_a_toward(
    frame.markers[try sets(frame).find([3, 4])],
    vec3(-0.9759, 0.1952, 0.0976),
  )
  expect is_from_a_toward(frame.markers[try sets(frame).find([5, 6])], vec3(-0.9749, 0.195, 0.1072))
  expect choices(frame) == [:clear, :clear, :clear]
  expect frame.leftovers.is_empty()
}

test "spare dots that agree only on a direction are a marker, and not a twin" {
  own = [seen(a, 960.0, 540.0), seen(b, 360.0, 540.0), seen(c, 960.0, 540.0), seen(d, 960.0, 540.0)]
  frame = spaced(own + [seen(a, 961.0, 540.0), seen(c, 959.0, 540.0)], 0.1)
  expect sets(frame) == [[0, 1, 2, 3], [4, 5]]
  expect frame.markers[0].estimate is :position(point)
    and (point - vec3(0.0, 0.0, 2.0)).length() < 1e-4
  expect frame.markers[1].estimate is :direction(ray)
    and ray.origin == vec3(5.0, 0.0, 2.0)
    and (ray.direction - vec3(-1.0, 0.001, 0.0)).length() < 1e-4
  expect choices(frame) == [:tied, :clear]
  expect frame.leftovers.is_empty()
}

// The ray of sighting 4 in `stacked` goes on to here, and these are C's and D's views of it.
const behind: Vector = vec3(-1.25, 0.0, 1.0)

fn on_behind() -> List<Sighting> { [seen(c, 960.0, 807.0), seen(d, 710.0, 740.5)] }

test "a twin doesn't leave a real marker among the leftovers" {
  sightings = stacked() + [on_behind()[1]]
  expect sets(spaced(sightings, 0.0)) == [[0, 1, 2, 3], [4, 5, 6]]

  // The twin's three views would be a rival, so the marker is tied.
  frame = spaced(sightings, 0.3)
  expect sets(frame) == [[0, 1, 2, 3], [4, 7]]
  expect frame.markers[1].estimate is :position(point) and (point - behind).length() < 0.005
  expect choices(frame) == [:clear, :tied]
  expect frame.leftovers == with_no_agreement([5, 6])
}

test "a twin doesn't keep a view from a later marker" {
  sightings = stacked() + on_behind()
  expect sets(spaced(sightings, 0.0)) == [[0, 1, 2, 3], [4, 5, 6], [7, 8]]
  expect sets(spaced(sightings, 0.3)) == [[0, 1, 2, 3], [4, 7, 8]]
}

test "a frame is unfinished if the search among a twin's sightings runs out" {
  expect not locate_frame(studio(), stacked(), Options { max_trials: 0 }).is_unfinished

  frame = locate_frame(studio(), stacked(), Options { max_trials: 0, min_spacing: 0.3 })
  expect sets(frame) == [[0, 1, 2, 3]]
  expect choices(frame) == [:clear]
  expect frame.is_unfinished
}

type CameraIndex = Int where 0 <= it < 4

test "any pixels, limit, least distance and spacing get an answer" (
  pixels: [(CameraIndex, F64, F64)],
  limit: F64,
  distance: F64,
  spacing: F64,
) {
  if not (limit.is_finite() and limit != 0.0 and distance.is_finite()) { return }
  sightings = the_three() + pixels.map(((camera, x, y)) => seen(camera, x, y))
  options = Options { max_error: limit.abs(), min_distance: distance.abs(), max_trials: 100 }
  min_spacing = if each(false, true) and spacing.is_finite() { spacing.abs() } else { 0.0 }
  frame = locate_frame(studio(), sightings, Options { ..options, min_spacing })
  listed = sets(frame).flatten() + frame.leftovers.map(entry => entry.sighting)
  expect listed.sorted() == List.filled_by(sightings.size, i => i)
}
