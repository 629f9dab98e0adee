// Finds every marker in a frame of sightings that don't say which marker they're of.

part of sightlines

// Like an `Estimate`, but never unknown.
pub type Placement = position(Vector) | direction(Ray)

// `used` is in the order of the caller's sightings. A marker is `:tied` if a different set of as
// many views agrees, shares a sighting with it, and needs none from a marker with more views.
pub data Marker { estimate: Placement, used: List<Used>, choice: Choice }

// `sighting` is an index into the caller's list.
pub data Leftover { sighting: Int, reason: LeftoverReason }

pub type LeftoverReason =
  // The pixel isn't finite, or the lens sends nothing there.
  | no_ray
  // It's within the error limit of the marker at this index, which uses another sighting from its
  // camera. That's the first such marker, if there are several.
  | outdone(Int)
  | no_agreement

pub data Frame {
  // Those with more views come first, and of those with as many, those with less squared error.
  markers: List<Marker>,
  // These are in the order of the caller's sightings.
  leftovers: List<Leftover>,
  // A search ran out of trials, whether or not it found a marker.
  is_unfinished: Bool,
}

// Finds the largest set of views that agree, and then the largest among the sightings that are
// still free, until no set of `min_views` cameras agrees. `max_trials` is for each marker. As with
// `locate`, only a bad option or camera index fails the call.
pub fn locate_frame(
  cameras: [Camera],
  sightings: [Sighting],
  options: Options = Options {},
) -> Frame fails LocateError {
  input = Input.of(cameras, sightings, options)
  Grouping { groups, is_unfinished } =
    grouping.group(input.sorted_views(), options.max_error, options.min_views, options.max_trials)

  var placed = List<Placed>(), taken = Set<Int>()
  for group in groups {
    next = input.place(group, taken)
    for entry in next.marker.used { taken.add(entry.sighting) }
    placed.push(next)
  }

  var leftovers = List<Leftover>()
  for i in 0..sightings.size {
    if not taken.has(i) {
      leftovers.push(Leftover { sighting: i, reason: input.why_left(i, placed) })
    }
  }

  Frame { markers: placed.map(each => each.marker), leftovers, is_unfinished }
}

// Where a marker's sightings are measured from. A direction alone doesn't say where it appears.
type Target = point(Vector) | spot(Spot)

data Placed { marker: Marker, target: Target }

// Makes a marker of a group, none of whose sightings may be taken. As for a single marker, it
// measures each of them against the answer that the caller gets.
fn Input.place(self, group: Group, taken: Set<Int>) -> Placed {
  Group { fit, choice } = group
  own = consensus.members(fit).difference(taken)
  needed = max(fit.views.size, @options.min_views)
  if fit.spot_for_position(@options.max_error).position() is some(point) {
    used = @measure(own, :point(point))
    if used.size >= needed and @has_depth(used) {
      marker = Marker { estimate: :position(point), used, choice }
      return Placed { marker, target: :point(point) }
    }
  }

  used = @measure(own, :spot(fit.spot))
  if used.size < needed or not fit.spot.nearness >= 0.0 { panic("a group agrees at its own spot") }
  ray = @ray_to(fit.spot, used) else panic("a spot that a camera sees has a direction")
  Placed { marker: Marker { estimate: :direction(ray), used, choice }, target: :spot(fit.spot) }
}

// Returns those of a marker's own sightings that support its target.
fn Input.measure(self, own: Set<Int>, target: Target) -> List<Used> {
  expected = List.filled_by(@sightings.size, i => {
    if own.has(i) { @expect_target(i, target) } else { Expected.nowhere(:no_agreement) }
  })

  judge(@sightings, expected, @options.max_error).used
}

fn Input.expect_target(self, index: Int, target: Target) -> Expected {
  proved require 0 <= index < @sightings.size

  match target {
    :point(point) => @expect_point(index, point)
    :spot(spot) => @expect_spot(index, spot)
  }
}

fn Input.why_left(self, index: Int, placed: [Placed]) -> LeftoverReason {
  proved require 0 <= index < @sightings.size

  if @directions[index] is none { return :no_ray }
  :outdone(placed.find_where(each => @is_outdone(index, each)) else return :no_agreement)
}

fn Input.is_outdone(self, index: Int, placed: Placed) -> Bool {
  proved require 0 <= index < @sightings.size

  Sighting { camera, pixel } = @sightings[index]
  @expect_target(index, placed.target) is :at(expected)
    and (expected - pixel).length() <= @options.max_error
    and placed.marker.used.any(entry => @sightings.get(entry.sighting)?.camera == camera)
}
