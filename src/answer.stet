// Turns a fit into the answer that the caller gets.

part of sightlines

// Returns none unless enough views support the spot's position, and two of them give it a depth.
fn Input.as_position(self, spot: Spot, choice: Choice) -> Location? {
  claim if result is some(found) {
    has_pair_with_depth(@cameras, @sightings, found.used, @options)
  }

  claim if result is some(found) {
    found.estimate is :position(point)
      and rejects_for_point(@cameras, @sightings, found, point, @options)
  }

  point = try spot.position()
  expected = List.filled_by(@sightings.size, i => @expect_point(i, point))
  Verdicts { used, rejected } = judge(@sightings, expected, @options.max_error)
  if used.size < @options.min_views or not @has_depth(used) { return none }
  Location { estimate: :position(point), used, rejected, choice }
}

fn Input.has_depth(self, used: [Used]) -> Bool {
  proved require every entry in used { 0 <= entry.sighting < @sightings.size }
  proved require every entry in used { @directions[entry.sighting] is not none }

  claim if result { has_pair_with_depth(@cameras, @sightings, used, @options) }

  // A beam takes a while to work out, and the first two are usually enough.
  min_sine = @min_sine()
  var beams = List<Beam>()
  for at, entry in used {
    invariant beams.size == at
    invariant every i, beam in beams {
      identical(beam_of(@cameras, @sightings, used[i].sighting, @options.max_error), some(beam))
    }

    direction = @directions[entry.sighting] else panic("a sighting with no ray isn't used")
    beam = Beam.of(@cameras[@sightings[entry.sighting].camera], direction, @options.max_error)
    prove identical(beam_of(@cameras, @sightings, entry.sighting, @options.max_error), some(beam))
    if beams.any(earlier => fix_depth(earlier, beam, min_sine)) { return true }
    beams.push(beam)
  }

  false
}

// Returns none unless enough views support the spot.
fn Input.as_direction(self, spot: Spot, choice: Choice) -> Location? {
  claim if result is some(found) {
    found.estimate is :direction(ray)
      and starts_at_lowest_camera(@cameras, @sightings, found.used, ray)
      and leads_to(@cameras, @sightings, found.used, ray, spot, @options)
  }

  claim if result is some(found) {
    rejects_for_place(@cameras, @sightings, found, spot, @options)
  }

  // A negative nearness would be a place behind the cameras, which they'd seem to see.
  if not spot.nearness >= 0.0 { return none }
  expected = List.filled_by(@sightings.size, i => @expect_spot(i, spot))
  Verdicts { used, rejected } = judge(@sightings, expected, @options.max_error)
  if used.size < @options.min_views { return none }
  Location { estimate: :direction(try @ray_to(spot, used)), used, rejected, choice }
}

fn Input.ray_to(self, spot: Spot, used: [Used]) -> Ray? {
  proved require every entry in used { 0 <= entry.sighting < @sightings.size }

  claim if result is some(ray) {
    starts_at_lowest_camera(@cameras, @sightings, used, ray)
      and identical(toward(spot, ray.origin).normalize(), some(ray.direction))
  }

  lowest = try used.min_by(entry => @sightings[entry.sighting].camera)
  origin = @cameras[@sightings[lowest.sighting].camera].position
  Ray { origin, direction: try spot.seen_from(origin).normalize() }
}

fn Input.as_unknown(self, choice: Choice) -> Location {
  expected =
    @directions.map(each => Expected.nowhere(if each is none { :no_ray } else { :no_agreement }))
  Verdicts { used, rejected } = judge(@sightings, expected, @options.max_error)
  Location { estimate: :unknown, used, rejected, choice }
}

fn Input.expect_point(self, index: Int, point: Vector) -> Expected {
  proved require 0 <= index < @sightings.size

  camera = @cameras[@sightings[index].camera]
  is_far_enough = (point - camera.position).length() >= @options.min_distance
  expect_at(camera.project(point), is_far_enough, @directions[index])
}

fn Input.expect_spot(self, index: Int, spot: Spot) -> Expected {
  proved require 0 <= index < @sightings.size

  camera = @cameras[@sightings[index].camera]
  pixel = camera.project_direction(spot.seen_from(camera.position))
  expect_at(pixel, spot.is_beyond(camera.position, @options.min_distance), @directions[index])
}

fn expect_at(pixel: Pixel?, is_far_enough: Bool, direction: Vector?) -> Expected {
  if direction is none { return :nowhere(:no_ray) }
  if not is_far_enough { return :nowhere(:out_of_view) }
  :at(pixel else return :nowhere(:out_of_view))
}
