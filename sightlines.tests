import random
import vectors { vec2, vec3 }
import extra/space { Quat }
import ./src/scenes {
  aimed, any_offset, any_point, any_ring, barrel, origin, pinhole, pixel_of, sightings_of, stereo,
  strong_barrel,
}
import ./tests/answers { position_of, used_of }

fn seen_by(cameras: [Camera], point: Vector) -> List<Sighting> {
  List.filled_by(cameras.size, i => Sighting { camera: i, pixel: pixel_of(cameras[i], point) })
}

// Four cameras on the walls of a room, which face its middle.
fn room() -> List<Camera> {
  [(5.0, 0.0), (0.0, 5.0), (-5.0, 0.0), (0.0, -5.0)].map(
    ((x, y)) => aimed(vec3(x, y, 2.0), origin, barrel)
  )
}

test "a noisy marker is found, and its mismatches are rejected" (seed: u32) {
  var rng = random.new(seed)
  (cameras, point) = (any_ring(edit rng, 8), any_point(edit rng, 1.0))
  var sightings = sightings_of(edit rng, cameras, point, 0.5)
  for i in [0, 5] { sightings[i].pixel += any_offset(edit rng, 40.0) }
  found = locate(cameras, sightings)
  expect (position_of(found) - point).length() < 0.02
  expect used_of(found) == [1, 2, 3, 4, 6, 7]
  expect found.rejected.all(entry => entry.reason is :too_far(error) and 37.0 < error < 43.0)
}

test "each kind of bad sighting is rejected with its reason" {
  cameras = room() + [aimed(vec3(5.0, 0.0, 0.0), vec3(9.0, 0.0, 0.0))]
  good = seen_by(cameras[..4], origin)
  found = locate(
    cameras,
    good + [
      Sighting { camera: 0, pixel: vec2(F64.nan(), 0.0) },
      Sighting { camera: 4, pixel: vec2(960.0, 540.0) },  // This ray points straight away.
      Sighting { camera: 1, pixel: good[1].pixel + vec2(1.0, 0.0) },
    ],
  )

  expect position_of(found).length() < 1e-9
  expect used_of(found) == [0, 1, 2, 3]
  expect found.rejected.map(entry => entry.reason) == [:no_ray, :out_of_view, :outdone]
}

test "a sighting with no ray is told apart, whatever the estimate" {
  (count, distance) = each((1, 9.0), (2, 9.0), (2, 200.0))
  blank = Sighting { camera: 1, pixel: vec2(F64.nan(), 0.0) }
  found = locate(stereo(), [blank] + seen_by(stereo(), vec3(0.0, distance, 0.0))[..count])
  expect found.rejected[0] == Rejected { sighting: 0, reason: :no_ray }
}

test "a sighting that's just over my limit doesn't move the answer" {
  // The last camera is off by 5 times the limit, which the default limit may well allow.
  (limit, distance) = (each(0.001, 0.1, 2.0, 10.0), each(9.0, 900.0))
  cameras = [0.0, 1.0, 2.0, 3.0].map(x => aimed(vec3(x, 0.0, 0.0), vec3(x, 1.0, 0.0)))
  marker = vec3(0.0, distance, 0.0)
  var sightings = seen_by(cameras, marker)
  sightings[3].pixel.y += 5.0 * limit
  found = locate(cameras, sightings, Options { max_error: limit })
  expect (found.estimate is :direction(_)) == (distance > 100.0)
  expect used_of(found) == [0, 1, 2]
  expect found.used.all(entry => entry.error < 1e-9)
  expect found.rejected[0].reason is :too_far(error) and error.is_near(5.0 * limit, 1e-9)
}

test "too few views give nothing" {
  count = each(0..=4)
  found = locate(room(), seen_by(room(), origin)[..count], Options { min_views: 3 })
  expect (found.estimate is :unknown) == (count < 3)
  expect found.choice == :clear
  expect found.rejected.count(entry => entry.reason is :no_agreement)
    == if count < 3 { count } else { 0 }
}

test "a bad option or camera index fails the call" {
  error = each(0.0, -1.0, F64.nan(), F64.infinity())
  expect locate([], [], Options { max_error: error }) fails :bad_max_error
  expect locate([], [], Options { min_angle_degrees: each(-1.0, 91.0) }) fails :bad_min_angle
  expect locate([], [], Options { min_views: 1 }) fails :bad_min_views
  expect locate([], [], Options { max_trials: -1 }) fails :bad_max_trials
  stray = Sighting { camera: each(-1, 4), pixel: vec2(0.0, 0.0) }
  expect locate(room(), seen_by(room(), origin) + [stray]) fails :no_such_camera(4)
}

test "a marker has a depth only while its rays are a degree apart" {
  // The rays to a marker 57.3 away are one degree apart.
  (near, far) = (vec3(0.5, 57.0, 0.0), vec3(0.5, 58.0, 0.0))
  expect (position_of(locate(stereo(), seen_by(stereo(), near))) - near).length() < 1e-9

  found = locate(stereo(), seen_by(stereo(), far).reversed())
  expect used_of(found) == [0, 1]
  expect found.estimate is :direction(ray) and (ray.at(far.length()) - far).length() < 1e-9
  expect found.estimate is :direction(ray) and ray.origin == origin

  bolder = locate(stereo(), seen_by(stereo(), far), Options { min_angle_degrees: 0.5 })
  expect (position_of(bolder) - far).length() < 1e-9
}

test "noise never gives a star a depth, whatever the least angle" (seed: u32) {
  var rng = random.new(seed)
  star = vec3(0.0, 1.0, 0.0) + any_point(edit rng, 0.3)
  cameras = List.filled_by(4, _ => aimed(any_point(edit rng, 3.0), vec3(0.0, 1e3, 0.0), barrel))
  limit = each(2.0, 20.0)
  sightings = List.filled_by(4, i => {
    Sighting {
      camera: i,
      pixel: pixel_of(cameras[i], star * 1e15) + any_offset(edit rng, limit * 0.99),
    }
  })

  found = locate(cameras, sightings, Options { max_error: limit, min_angle_degrees: 0.0 })
  expect found.estimate is :direction(ray)
    and (ray.direction - star / star.length()).length() < limit * 0.003
  expect found.used.size == 4
}

test "noise doesn't give a star a depth where the lens squeezes the picture" {
  // The cameras are turned away from each other, and each sees the star too near its middle. The
  // lens folds at a slope of 1.054.
  (slope, noise) = (each(0.6, 0.9, 1.0, 1.02, 1.04), each(1.5, 1.9, 1.999))
  cameras = [-1.0, 1.0].map(side => {
    aimed(vec3(-side, 0.0, 0.0), vec3(side * (slope - 1.0), 1.0, 0.0), strong_barrel)
  })

  var sightings = seen_by(cameras, vec3(0.0, 1e15, 0.0))
  sightings[0].pixel.x -= noise
  sightings[1].pixel.x += noise
  found = locate(cameras, sightings, Options { min_angle_degrees: each(0.0, 1.0) })
  expect found.estimate is :direction(_)
}

test "noise doesn't give a star a depth under a wide limit, in pixels that aren't square" {
  star = vec3(1.2, 0.5, 1.0) * 1e15
  squeezed = Lens { ..pinhole, fx: 800.0, fy: 200.0, k1: -0.37, k2: 0.07 }
  cameras = [
    Camera.new(origin, Quat.identity(), squeezed),
    aimed(vec3(-0.2436, -0.8076, 0.5371), star, Lens { ..pinhole, fx: 1e5, fy: 1e5 }),
  ]

  var sightings = seen_by(cameras, star)
  sightings[0].pixel += vec2(-8.0, -28.0)
  expect locate(cameras, sightings, Options { max_error: 30.0 }).estimate is :direction(_)
}

test "cameras in line with the marker give only a direction" (seed: u32) {
  var rng = random.new(seed)

  // The second camera is opposite the first, ahead of it, behind it, or in the same place.
  cameras = [-3.0, each(5.0, -1.0, -8.0, -3.0)].map(x => aimed(vec3(x, 0.0, 0.0), origin))
  found = locate(cameras, sightings_of(edit rng, cameras, origin, each(0.0, 1.9)))
  expect found.estimate is :direction(ray) and ray.at(3.0).length() < 0.012
  expect used_of(found) == [0, 1]
}

test "the world's unit and origin don't matter" {
  (unit, shift) = each((1e-9, 0.0), (1e9, 0.0), (1.0, 6e6))
  place = vec3(shift, shift, 0.0)
  cameras = room().map(camera => aimed(camera.position * unit + place, place, barrel))
  point = vec3(0.3, -0.2, 0.5) * unit + place
  expect (position_of(locate(cameras, seen_by(cameras, point))) - point).length() < 1e-8 * unit
}

test "rounding to the Earth's coordinates doesn't cost a view that's at the limit" {
  // These are close-ups, in meters from the Earth's center. Only a compromise suits the last one.
  (distance, drop) = each((0.2, 0.85), (0.3, 0.9))
  (marker, lens) = (vec3(4e6, 1e6, 5e6), Lens.pinhole(6000, 4000, 8000.0))
  cameras = [-0.1, 0.1, 0.0].map(x => aimed(marker + vec3(x, -distance, 0.0), marker, lens))
  var sightings = seen_by(cameras, marker)
  sightings[2].pixel.y += drop
  found = locate(cameras, sightings, Options { max_error: 0.5, min_views: each(2, 3) })
  expect used_of(found) == [0, 1, 2]
  expect (position_of(found) - marker).length() < 1e-4
}

test "the order of the sightings doesn't matter" (seed: u32) {
  var rng = random.new(seed)
  cameras = any_ring(edit rng, 6)
  var sightings = sightings_of(edit rng, cameras, any_point(edit rng, 1.0), 3.0)
  first = locate(cameras, sightings)
  rng.shuffle(edit sightings)
  expect locate(cameras, sightings).estimate == first.estimate
}

test "the order of a camera's candidates doesn't matter, even if the trials run out" (seed: u32) {
  var rng = random.new(seed)
  (cameras, point) = (any_ring(edit rng, 4), any_point(edit rng, 1.0))
  var sightings = [0, 1, 2].flat_map(_ => sightings_of(edit rng, cameras, point, 4.0))
  options = Options { max_trials: each(0, 10, 20_000) }
  first = locate(cameras, sightings, options)
  kept = used_of(first).map(i => sightings[i])

  rng.shuffle(edit sightings)
  second = locate(cameras, sightings, options)
  expect second.estimate == first.estimate
  expect second.choice == first.choice
  expect used_of(second).all(i => kept.has(sightings[i]))
}

test "of two candidates that are exactly as good, the order doesn't pick one" {
  // The candidates are mirror images, in x or in y, and either agrees with the first camera.
  (baseline, offset) =
    each((vec3(1.0, 0.0, 0.0), vec2(0.0, 1.0)), (vec3(0.0, 1.0, 0.0), vec2(1.0, 0.0)))
  lens = Lens { ..pinhole, cx: 0.0, cy: 0.0 }
  cameras = [origin, baseline].map(position => Camera.new(position, Quat.identity(), lens))
  [anchor, exact] = seen_by(cameras, vec3(0.0, 0.0, 4.0)) else panic("there are two")
  [a, b] = [offset, -offset].map(shift => Sighting { ..exact, pixel: exact.pixel + shift })
    else panic("there are two")
  found = locate(cameras, [anchor, a, b])
  expect found.choice == :tied
  expect position_of(found) == position_of(locate(cameras, [anchor, b, a]))
}

type CameraIndex = Int where 0 <= it <= 3

test "any pixels at all get an answer" (pixels: [(CameraIndex, F64, F64)]) {
  sightings = pixels.map(((camera, x, y)) => Sighting { camera, pixel: vec2(x, y) })
  found = locate(room(), sightings)
  listed = used_of(found) + found.rejected.map(entry => entry.sighting)
  expect listed.sorted() == List.filled_by(sightings.size, i => i)
}

test "every good view is kept, even when each is almost at the limit" (seed: u32) {
  var rng = random.new(seed)
  (cameras, point) = (any_ring(edit rng, 8), any_point(edit rng, 1.0))
  var sightings = seen_by(cameras, point)
  for i, edit sighting in sightings {
    sighting.pixel += any_offset(edit rng, if i < 2 { 50.0 } else { 1.999 })
  }

  found = locate(cameras, sightings)
  expect used_of(found) == [2, 3, 4, 5, 6, 7]
  expect found.choice == :clear
}

test "cameras in line keep views that are almost at the limit" {
  places = [vec3(-20.0, 0.002, 0.0), vec3(-50.0, 0.001, 0.0), vec3(-10.0, 0.001, 0.0)]
  cameras = places.map(place => aimed(place, origin))
  noise = vec2((0.75).sqrt(), 0.5) * 1.998
  var sightings = seen_by(cameras, origin)
  for i, edit sighting in sightings {
    sighting.pixel += if i == 1 { noise } else { -noise }
  }

  expect used_of(locate(cameras, sightings)) == [0, 1, 2]
}

test "a tie is reported, and goes to the set with less error" {
  // The second camera has two candidates, at different depths on the first one's ray.
  (near, far) = (vec3(0.0, 4.0, 0.0), vec3(0.0, 9.0, 0.0))
  decoy = Sighting {
    camera: 1,
    pixel: pixel_of(stereo()[1], each(near, far * 2.0)) + vec2(0.0, 1.0),
  }

  found = locate(stereo(), seen_by(stereo(), far) + [decoy])
  expect (position_of(found) - far).length() < 1e-9
  expect found.choice == :tied
}

test "a tie on a direction is reported too" {
  sightings = seen_by(stereo(), vec3(0.0, 200.0, 0.0))
  decoy = Sighting { camera: 1, pixel: pixel_of(stereo()[1], vec3(0.0, 90.0, 0.09)) }
  expect locate(stereo(), sightings).choice == :clear

  found = locate(stereo(), [decoy] + sightings)
  expect found.estimate is :direction(_)
  expect used_of(found) == [1, 2]
  expect found.choice == :tied
}

test "a direction says so if the trials ran out" {
  sightings = seen_by(stereo(), vec3(0.0, 200.0, 0.0))
  stray = Sighting { camera: 1, pixel: vec2(100.0, 100.0) }
  found = locate(stereo(), sightings + [stray], Options { max_trials: 0 })
  expect found.estimate is :direction(_)
  expect found.choice == :unfinished
}

test "an unknown estimate is only clear if the search finished" {
  var sightings = seen_by(room(), origin)
  sightings[2].pixel += vec2(30.0, 30.0)
  (max_trials, choice) = each((0, Choice.unfinished), (20_000, Choice.clear))
  found = locate(room(), sightings, Options { min_views: 4, max_trials })
  expect found.estimate is :unknown
  expect found.choice == choice
}

test "a search that runs out of trials says so, and keeps what the pairs found" {
  var sightings = seen_by(room(), origin)
  sightings[2].pixel += vec2(30.0, 30.0)
  found = locate(room(), sightings, Options { max_trials: each(0, 1) })
  expect used_of(found) == [0, 1, 3]
  expect found.choice == :unfinished
}

test "the default trials are enough for twelve cameras with three candidates each" {
  var rng = random.new(each(1, 2, 3))
  cameras = any_ring(edit rng, 12)
  sightings = [0, 1, 2].flat_map(_ => sightings_of(edit rng, cameras, origin, 6.0))
  expect locate(cameras, sightings, Options { max_trials: 500 }).choice == :unfinished
  expect locate(cameras, sightings).choice != :unfinished
}

test "a search that runs out of trials keeps the largest set that it found" {
  var rng = random.new(1), gains = 0
  for _ in 0..20 {
    cameras = any_ring(edit rng, 10)
    sightings = sightings_of(edit rng, cameras, origin, 4.0)
    from_pairs = locate(cameras, sightings, Options { max_trials: 0 })
    found = locate(cameras, sightings, Options { max_trials: 60 })
    expect found.used.size >= from_pairs.used.size
    if found.choice is :unfinished and found.used.size > from_pairs.used.size { gains += 1 }
  }

  expect gains > 0
}

test "a marker may be 50,000 times nearer to one camera than to another" {
  cameras = [vec3(1e-4, 0.0, 0.0), vec3(0.0, 5.0, 0.0)].map(position => aimed(position, origin))
  found = locate(cameras, seen_by(cameras, origin), Options { max_error: 0.001 })
  expect position_of(found).length() < 1e-9
}

test "a marker that's close to one camera agrees with a noisy view from far away" {
  // The far camera's ray passes just behind the near one, which is a meter from the marker.
  cameras = [
    aimed(vec3(0.0, -1.0, 0.0), origin),
    aimed(vec3(2000.0, -100.0, 0.0), vec3(0.0, -600.0, 0.0)),
  ]

  var sightings = seen_by(cameras, origin)
  sightings[1].pixel.x -= 1.5
  found = locate(cameras, sightings)
  expect used_of(found) == [0, 1]
  expect found.estimate is :direction(ray) and ray.at(1.0).length() < 0.002
}

test "a marker that's seen right where a lens folds still gets a depth from a wide angle" {
  slope = each(1.03, 1.04, 1.05)
  cameras = [
    aimed(vec3(0.0, -5.0, 0.0), vec3(5.0 * slope, 0.0, 0.0), strong_barrel),
    aimed(vec3(5.0, 0.0, 0.0), origin),
  ]

  expect position_of(locate(cameras, seen_by(cameras, origin))).length() < 1e-9
}

test "two noisy views agree, though one is near where its lens folds" {
  (slope, other, noise) =
    each((1.04, vec3(6.0, 0.0, 1.0), vec2(0.0, 1.5)), (1.03, vec3(3.0, 6.0, 0.0), vec2(-0.5, 1.5)))
  cameras = [
    aimed(vec3(0.0, -5.0, 0.0), vec3(5.0 * slope, 0.0, 0.0), strong_barrel),
    aimed(other, origin),
  ]

  var sightings = seen_by(cameras, origin)
  sightings[0].pixel += noise
  sightings[1].pixel.y -= 1.5
  found = locate(cameras, sightings)
  expect used_of(found) == [0, 1]
  expect position_of(found).length() < 0.2
}

// Returns cameras that see the origin anywhere in their pictures, through wide or long lenses, from
// distances that differ by up to 1,000 times. They may be all around it, or almost on one line.
fn any_awkward_rig(edit rng: random.Rng) -> List<Camera> {
  spread = (10.0).pow(-4.0 * rng.float())
  is_one_sided = rng.chance(0.5)
  List.filled_by(rng.between(2, 7), _ => {
    side = if is_one_sided or rng.chance(0.5) { 1.0 } else { -1.0 }
    distance = (10.0).pow(3.0 * rng.float())
    position = (vec3(side, 0.0, 0.0) + any_point(edit rng, 2.0 * spread)) * distance
    focal_length = 500.0 * (20.0).pow(rng.float())
    target = any_point(edit rng, position.length() * 200.0 / focal_length)
    aimed(position, target, Lens { ..barrel, fx: focal_length, fy: focal_length })
  })
}

fn keeps_every_view(seed: u32) -> Bool {
  var rng = random.new(seed)
  cameras = any_awkward_rig(edit rng)
  locate(cameras, sightings_of(edit rng, cameras, origin, 1.99)).used.size == cameras.size
}

test "no good view is lost in an awkward rig" (seed: u32) { expect keeps_every_view(seed) }

test "rigs that once trapped the fit at a lens, or at a false minimum" {
  expect keeps_every_view(each(370, 433, 767, 2249, 3100, 6461, 81396, 90314, 128830, 737636401))
}

test "a direction leads to the sighting that gives it a depth" {
  marker = vec3(3.0, 80.0, 2.0)
  cameras = stereo() + [aimed(vec3(40.0, 60.0, 9.0), vec3(0.0, 70.0, 0.0), barrel)]
  sightings = seen_by(cameras, marker)
  :direction(ray) = locate(cameras, sightings[..2]).estimate else panic("it's too far for a depth")
  expect search_line(ray, cameras[2]).distance(sightings[2].pixel) < 0.05
  expect (position_of(locate(cameras, sightings)) - marker).length() < 1e-9
}

test "a direction's ray passes within the limit of every sighting that's used" (seed: u32) {
  var rng = random.new(seed)
  cameras = List.filled_by(4, _ => aimed(any_point(edit rng, 0.3), vec3(0.0, 1e3, 0.0), barrel))
  marker = (vec3(0.0, 1.0, 0.0) + any_point(edit rng, 0.2)) * (150.0 + rng.float() * 300.0)
  sightings = sightings_of(edit rng, cameras, marker, 1.9)
  found = locate(cameras, sightings)
  :direction(ray) = found.estimate else panic("the rays are under a degree apart")
  expect used_of(found) == [0, 1, 2, 3]
  for sighting in sightings {
    expect search_line(ray, cameras[sighting.camera]).distance(sighting.pixel) < 2.05
  }
}
