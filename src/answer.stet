// Turns a fit into the answer that the caller gets. `locate` and `locate_frame` each make their own
// draft of a fit, and the rest is shared. A draft is measured against the caller's own sightings,
// and nothing is taken on trust from the search.

part of sightlines

// An answer that has yet to be checked. It's the position `point` if that passes, and otherwise the
// direction of `spot`. It needs `min_views` sightings, and may only use `own`, if that's given.
data Draft { point: Vector?, spot: Spot, own: Set<Int>?, min_views: Int }

// A lone marker has every sighting to itself, so it uses whichever suit the answer. Those needn't
// be the fit's, and its position can stand even if rounding costs it a view.
fn Input.lone_draft(self, fit: Fit) -> Draft {
  point = spot_for_position(fit, @options.max_error).position()
  Draft { point, spot: fit.spot, own: none, min_views: @options.min_views }
}

// A frame's order, ties and twins were settled by its fits. So a marker there uses all of its fit's
// views and no others, and has just the position that the spacing went by.
fn Input.frame_draft(self, fit: Fit, taken: Set<Int>) -> Draft {
  Draft {
    point: position_with_depth(fit, @options.max_error, @min_sine()),
    spot: fit.spot,
    own: members(fit).difference(taken),
    min_views: max(fit.views.size, @options.min_views),
  }
}

// Where an answer's sightings are measured from. A direction alone doesn't say where it appears.
type Target = point(Vector) | spot(Spot)

data Answer { estimate: Placement, target: Target, used: List<Used>, rejected: List<Rejected> }

// Returns none if the draft passes neither as a position nor as a direction.
fn Input.answer(self, draft: Draft) -> Answer? {
  claim if result is some(answer) { @bears_out(draft, answer) }

  @as_position(draft) else @as_direction(draft)
}

fn Input.as_position(self, draft: Draft) -> Answer? {
  claim if result is some(answer) { @bears_out(draft, answer) }

  point = try draft.point
  Verdicts { used, rejected } = try @measure(draft, :point(point))
  if not has_depth(used, @min_sine(), entry => @beam(entry.sighting)) { return none }
  Answer { estimate: :position(point), target: :point(point), used, rejected }
}

fn Input.as_direction(self, draft: Draft) -> Answer? {
  claim if result is some(answer) { @bears_out(draft, answer) }

  // A negative nearness would be a place behind the cameras, which they'd seem to see.
  if not draft.spot.nearness >= 0.0 { return none }
  Verdicts { used, rejected } = try @measure(draft, :spot(draft.spot))
  ray = try @ray_to(draft.spot, used)
  Answer { estimate: :direction(ray), target: :spot(draft.spot), used, rejected }
}

spec fn Input.bears_out(self, draft: Draft, answer: Answer) -> Bool {
  Answer { estimate, target, used, rejected } = answer
  stands_at(@cameras, @sightings, estimate, used, target, @options)
    and @sorts_as_drafted(draft, used, rejected, target)
}

// The sightings are each listed once, and enough are used, of those that the draft may use. If it
// may use any, the rest have their true reasons.
spec fn Input.sorts_as_drafted(
  self,
  draft: Draft,
  used: [Used],
  rejected: [Rejected],
  target: Target,
) -> Bool {
  lists_each_once(used, rejected, @sightings.size)
    and is_in_order(used, rejected)
    and has_distinct_cameras(used, @sightings)
    and used.size >= draft.min_views
    and if draft.own is some(own) {
      every entry in used { own.has(entry.sighting) }
    } else {
      has_true_reasons(@cameras, @sightings, used, rejected, target, @options)
    }
}

// Returns none if too few of the sightings that the draft may use support the target.
fn Input.measure(self, draft: Draft, target: Target) -> Verdicts? {
  claim if result is some(found) { @sorts_as_drafted(draft, found.used, found.rejected, target) }
  claim if result is some(found) {
    every entry in found.used {
      supports(@cameras, @sightings, entry, target, @options)
        and @directions[entry.sighting] is not none
    }
  }

  expected = List.filled_by(@sightings.size, i => {
    is_barred = draft.own is some(own) and not own.has(i)
    if is_barred { Expected.nowhere(:no_agreement) } else { @expected(i, target) }
  })

  verdicts = judge(@sightings, expected, @options.max_error)
  if verdicts.used.size >= draft.min_views { verdicts } else { none }
}

fn Input.expected(self, index: Int, target: Target) -> Expected {
  proved require 0 <= index < @sightings.size

  if @directions[index] is none { return :nowhere(:no_ray) }
  camera = @cameras[@sightings[index].camera]
  least = @options.min_distance
  (pixel, is_far_enough) = match target {
    :point(point) => (camera.project(point), (point - camera.position).length() >= least)
    :spot(spot) => (
      camera.project_direction(spot.snapped_way_from(camera.position)),
      spot.is_beyond(camera.position, least),
    )
  }

  if is_far_enough and pixel is some(at) { :at(at) } else { :nowhere(:out_of_view) }
}

fn Input.ray_to(self, spot: Spot, used: [Used]) -> Ray? {
  proved require every entry in used { 0 <= entry.sighting < @sightings.size }

  claim if result is some(ray) {
    starts_at_lowest_camera(@cameras, @sightings, used, ray)
      and identical(toward(spot, ray.origin).normalize(), some(ray.direction))
  }

  lowest = try used.min_by(entry => @sightings[entry.sighting].camera)
  origin = @cameras[@sightings[lowest.sighting].camera].position
  Ray { origin, direction: try spot.snapped_way_from(origin).normalize() }
}

fn Placement.as_estimate(self) -> Estimate {
  match self {
    :position(point) => :position(point)
    :direction(ray) => :direction(ray)
  }
}

fn Input.as_unknown(self, choice: Choice) -> Location {
  expected =
    @directions.map(each => Expected.nowhere(if each is none { :no_ray } else { :no_agreement }))
  Verdicts { used, rejected } = judge(@sightings, expected, @options.max_error)
  Location { estimate: :unknown, used, rejected, choice }
}
