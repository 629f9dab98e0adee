// Two cameras that look along y, with sightings at the edge of a rule.

import sightlines {
  Camera, Leftover, Lens, Location, Options, Rejected, Sighting, Vector, locate, locate_frame,
  search_line,
}
import vectors { vec2, vec3 }
import /src/scenes { aimed, origin, seen, stereo }
import ./answers { position_of, sets, used_of }

const lens = Lens.pinhole(1920, 1080, 1000.0)

fn looking_along_y(position: Vector, focal_length: F64 = 1000.0) -> Camera {
  aimed(position, position + vec3(0.0, 1.0, 0.0), Lens.pinhole(1920, 1080, focal_length))
}

fn side_by_side(left: Vector, gap: F64) -> List<Camera> {
  [left, left + vec3(gap, 0.0, 0.0)].map(position => looking_along_y(position))
}

// These meet straight ahead of the first camera, at ten times the gap between the two.
fn pair() -> List<Sighting> { [seen(0, 959.5, 539.5), seen(1, 859.5, 539.5)] }

fn expect_no_agreement(found: Location) {
  expect found.estimate is :unknown and found.choice == :clear
  expect found.rejected.map(entry => entry.reason) == [:no_agreement, :no_agreement]
}

test "cameras give a depth only beyond the line for one place" {
  left = vec3(5e6, 5e5, 0.0)
  expect_no_agreement(locate(side_by_side(left, 5e-8), pair()))

  found = locate(side_by_side(left, 1e-6), pair())
  expect (position_of(found) - vec3(5e6, 500_000.00001, 0.0)).length() < 1e-7
  expect used_of(found) == [0, 1]
}

test "a least distance keeps rays from meeting just in front of cameras that are nearly together" {
  cameras = side_by_side(origin, 0.001)
  expect (position_of(locate(cameras, pair())) - vec3(0.0, 0.01, 0.0)).length() < 1e-4
  expect_no_agreement(locate(cameras, pair(), Options { min_distance: 1.0 }))
}

const tripod: Vector = vec3(1.0, 2.0, 3.0)

fn zoom() -> List<Camera> { [looking_along_y(tripod), looking_along_y(tripod, 2000.0)] }

test "a zoom from one tripod gives a direction, with each error in its own picture's pixels" {
  sightings = [seen(0, 1059.5, 539.5), seen(1, 1163.5, 539.5)]
  found = locate(zoom(), sightings)
  expect found.choice == :clear
  expect found.used is [wide, long]
    and wide.error.is_near(1.6, 0.01)
    and long.error.is_near(0.8, 0.01)

  :direction(ray) = found.estimate else panic("one tripod gives no depth")
  expect ray.origin == tripod and (ray.direction - vec3(0.1011, 0.9949, 0.0)).length() < 1e-4

  frame = locate_frame(zoom(), sightings)
  expect sets(frame) == [[0, 1]]
  expect frame.markers[0].choice == :clear
  expect frame.markers[0].estimate is :direction(own)
    and own.origin == tripod
    and (own.direction - ray.direction).length() < 1e-4
}

test "a zoom gives nothing if no direction suits both pictures" {
  sightings = [seen(0, 1059.5, 539.5), seen(1, 1166.5, 539.5)]
  expect locate(zoom(), sightings).estimate is :unknown
  expect locate_frame(zoom(), sightings).markers.is_empty()
}

test "sightings may be outside their pictures, though a search line stays inside" {
  (cameras, sightings) = (stereo(lens), [seen(0, 2459.5, 539.5), seen(1, 1959.5, 539.5)])
  found = locate(cameras, sightings)
  expect (position_of(found) - vec3(3.0, 2.0, 0.0)).length() < 1e-4
  expect used_of(found) == [0, 1]

  ray = cameras[0].ray(sightings[0].pixel) else panic("the lens reaches that far")
  line = search_line(ray, cameras[1])
  expect line.segments is [only]
    and (only.from - vec2(-0.5, 539.5)).length() < 0.01
    and (only.to - vec2(1919.5, 539.5)).length() < 0.01
  expect line.distance(sightings[1].pixel).is_near(40.0, 0.01)
}

test "a sighting that's given twice makes a tie, and one copy is outdone" {
  (sightings, marker) = (pair() + pair()[..1], vec3(0.0, 10.0, 0.0))
  found = locate(stereo(lens), sightings)
  expect (position_of(found) - marker).length() < 1e-4
  expect found.choice == :tied
  expect used_of(found) is [0, 1] | [1, 2]
  expect found.rejected is [Rejected { sighting: 0 | 2, reason: :outdone }]

  frame = locate_frame(stereo(lens), sightings)
  expect sets(frame) is [[0, 1]] | [[1, 2]]
  expect frame.markers[0].estimate is :position(point) and (point - marker).length() < 1e-4
  expect frame.markers[0].choice == :tied
  expect frame.leftovers is [Leftover { sighting: 0 | 2, reason: :outdone(0) }]
}

// Returns the messages that `locate` and `locate_frame` fail with.
fn failures(sightings: [Sighting], options: Options) -> List<Text> {
  var messages = List<Text>()
  _ = locate(stereo(lens), sightings, options) catch e { messages.push("{e}") }
  _ = locate_frame(stereo(lens), sightings, options) catch e { messages.push("{e}") }
  messages
}

test "a failure names the option, or the first sighting, that's at fault" {
  expect failures(pair(), Options { min_angle_degrees: F64.nan() })
    == List.filled(2, "min_angle_degrees has to be from 0 to 90")
  expect failures(pair(), Options { max_error: 0.0 })
    == List.filled(2, "max_error has to be finite and over 0")
  expect failures(pair() + [seen(2, 0.0, 0.0), seen(-1, 0.0, 0.0)], Options {})
    == List.filled(2, "sighting 2 names a camera that isn't in the list")
}
