// Checks one call's input, and makes views of its sightings.

part of sightlines

fn check_input(cameras: [Camera], sightings: [Sighting], options: Options) fails LocateError {
  if not 0.0 < options.max_error < F64.infinity() { fail :bad_max_error }
  if not 0.0 <= options.min_angle_degrees <= 90.0 { fail :bad_min_angle }
  if options.min_views < 2 { fail :bad_min_views }
  if options.max_trials < 0 { fail :bad_max_trials }
  if not 0.0 <= options.min_distance < F64.infinity() { fail :bad_min_distance }
  if not 0.0 <= options.min_spacing < F64.infinity() { fail :bad_min_spacing }
  if sightings.find_where(each => not 0 <= each.camera < cameras.size) is some(index) {
    fail :no_such_camera(index)
  }
}

// One call's checked input, with the direction of each sighting that has a ray.
type Input { cameras: [Camera], sightings: [Sighting], directions: List<Vector?>, options: Options }
  claim @options.max_error < F64.infinity()
  claim @directions.size == @sightings.size
  claim every sighting in @sightings { 0 <= sighting.camera < @cameras.size }
  claim every i, each in @directions { identical(each, direction_of(@cameras, @sightings, i)) }

fn Input.of(cameras: [Camera], sightings: [Sighting], options: Options) -> Input fails LocateError {
  check_input(cameras, sightings, options)
  directions = sightings.map(each => cameras[each.camera].ray(each.pixel)?.direction)
  Input { cameras, sightings, directions, options }
}

fn Input.min_sine(self) -> F64 { @options.min_angle_degrees.to_radians().sin() }

// Returns none unless there's such a sighting, and it has a ray.
fn Input.beam(self, index: Int) -> Beam? {
  claim identical(result, beam_of(@cameras, @sightings, index, @options.max_error))

  camera = @cameras[(try @sightings.get(index)).camera]
  Beam.of(camera, try @directions[index], @options.max_error)
}

// The search needs each camera's views together. Sorting them fully also keeps the answer from
// depending on the caller's order.
fn Input.sorted_views(self) -> List<View> {
  var views = List<View>()
  views.reserve(@sightings.size)
  for index, sighting in @sightings {
    direction = @directions[index] else continue
    camera = @cameras[sighting.camera]
    views.push(View { index, sighting, camera, direction, min_distance: @options.min_distance })
  }

  views.sort_by(view => (view.sighting.camera, view.sighting.pixel.x, view.sighting.pixel.y))
  views
}
