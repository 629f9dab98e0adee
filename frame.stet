// Finds every marker in a frame of sightings that don't say which marker they're of.

part of sightlines

// Like an `Estimate`, but never unknown.
pub type Placement = position(Vector) | direction(Ray)

// `used` is in the order of the caller's sightings. A marker is `:tied` if a different set of as
// many views agrees, shares a sighting with it, and needs none from a marker with more views.
pub data Marker { estimate: Placement, used: List<Used>, choice: Choice }

// `sighting` is an index into the caller's list.
pub data Leftover { sighting: Int, reason: LeftoverReason }

pub type LeftoverReason =
  // The pixel isn't finite, or the lens sends nothing there.
  | no_ray
  // It's within the error limit of the marker at this index, which uses another sighting from its
  // camera. That's the first such marker, if there are several.
  | outdone(Int)
  | no_agreement

pub data Frame {
  // Those with more views come first, and of those with as many, those with less squared error.
  markers: List<Marker>,
  // These are in the order of the caller's sightings.
  leftovers: List<Leftover>,
  // A search ran out of trials, whether or not it found a marker.
  is_unfinished: Bool,
}

// Finds the largest set of views that agree, and then the largest among the sightings that are
// still free, until no set of `min_views` cameras agrees. A position that's nearer than
// `min_spacing` to an earlier one is a twin, which isn't listed and takes no sightings.
// `max_trials` is for each marker. As with `locate`, only a bad option or camera index fails the
// call.
pub fn locate_frame(
  cameras: [Camera],
  sightings: [Sighting],
  options: Options = Options {},
) -> Frame fails LocateError {
  claim succeeds == is_good_input(cameras, sightings, options)

  // Each sighting is listed exactly once, under one marker or as left over.
  claim if succeeds { share_no_sighting(result.markers) }
  claim if succeeds {
    lists_the_rest(result.leftovers, result.markers, sightings.size)
  }

  claim if succeeds { keep_apart(result.markers, options.min_spacing) }

  claim if succeeds {
    every marker in result.markers { has_enough_cameras(marker.used, sightings, options) }
  }

  claim if succeeds {
    every marker in result.markers {
      any target: Target {
        stands_at(cameras, sightings, marker.estimate, marker.used, target, options)
      }
    }
  }

  claim if succeeds {
    every entry in result.leftovers {
      (entry.reason is :no_ray) == (direction_of(cameras, sightings, entry.sighting) is none)
        and if entry.reason is :outdone(first) { 0 <= first < result.markers.size }
    }
  }

  claim if succeeds {
    every index, marker in result.markers {
      any target: Target {
        stands_at(cameras, sightings, marker.estimate, marker.used, target, options)
          and every entry in result.leftovers {
            fits_marker(
              entry.reason,
              index,
              outdoes(cameras, sightings, marker, target, entry.sighting, options),
            )
          }
      }
    }
  }

  input = Input.of(cameras, sightings, options)
  Options { max_error, min_views, max_trials, min_spacing, .. } = options
  apart = Spacing(min_spacing, max_error, input.min_sine())
  Grouping { groups, ran_out } =
    grouping.group(input.sorted_views(), max_error, min_views, max_trials, apart)

  (placed, taken) = input.place_all(groups)
  leftovers = input.leftovers(placed, taken)
  Frame { markers: placed.map(each => each.marker), leftovers, is_unfinished: ran_out }
}

data Placed { marker: Marker, target: Target }

spec fn Input.keeps_rules(self, placed: Placed) -> Bool {
  Placed { marker, target } = placed
  has_enough_cameras(marker.used, @sightings, @options)
    and stands_at(@cameras, @sightings, marker.estimate, marker.used, target, @options)
}

spec fn are_used_by(indexes: Set<Int>, placed: [Placed]) -> Bool {
  every i: Int {
    indexes.has(i) == any each in placed { uses(each.marker, i) }
  }
}

// Also returns the indexes of the sightings that the markers use.
fn Input.place_all(self, groups: [Group]) -> (List<Placed>, Set<Int>) {
  claim every each in result.0 { @keeps_rules(each) }
  claim share_no_sighting(result.0.map(each => each.marker))
  claim keep_apart(result.0.map(each => each.marker), @options.min_spacing)
  claim are_used_by(result.1, result.0)

  var placed = List<Placed>(), taken = Set<Int>()
  for group in groups {
    invariant keep_apart(placed.map(each => each.marker), @options.min_spacing)
    invariant are_used_by(taken, placed)

    next = @place(group, taken)
    if placed.any(each => @are_too_near(next.marker, each.marker)) { panic("a group is no twin") }
    taken.extend(next.marker.used.map(entry => entry.sighting))
    placed.push(next)
  }

  (placed, taken)
}

fn Input.are_too_near(self, a: Marker, b: Marker) -> Bool {
  a.estimate is :position(point)
    and b.estimate is :position(other)
    and not (point - other).length() >= @options.min_spacing
}

// Makes a marker of a group, none of whose sightings may be taken.
fn Input.place(self, group: Group, taken: Set<Int>) -> Placed {
  claim @keeps_rules(result)
  claim every entry in result.marker.used { not taken.has(entry.sighting) }

  Answer { estimate, target, used, .. } =
    @answer(@frame_draft(group.fit, taken)) else panic("a group agrees at its own spot")
  Placed { marker: Marker { estimate, used, choice: group.choice }, target }
}

fn Input.leftovers(self, placed: [Placed], taken: Set<Int>) -> List<Leftover> {
  proved require every each in placed { @keeps_rules(each) }

  claim every i in 1..result.size { result[i - 1].sighting < result[i].sighting }
  claim every entry in result { 0 <= entry.sighting < @sightings.size }
  claim every i in 0..@sightings.size {
    (any entry in result { entry.sighting == i }) != taken.has(i)
  }

  claim every entry in result { @is_reason_left(entry.reason, entry.sighting, placed) }

  var leftovers = List<Leftover>()
  for i in 0..@sightings.size {
    if not taken.has(i) {
      leftovers.push(Leftover { sighting: i, reason: @why_left(i, placed) })
    }
  }

  leftovers
}

spec fn Input.is_reason_left(self, reason: LeftoverReason, index: Int, placed: [Placed]) -> Bool {
  (reason is :no_ray) == (direction_of(@cameras, @sightings, index) is none)
    and (if reason is :outdone(first) { 0 <= first < placed.size })
    and every i, each in placed {
      fits_marker(
        reason,
        i,
        outdoes(@cameras, @sightings, each.marker, each.target, index, @options),
      )
    }
}

fn Input.why_left(self, index: Int, placed: [Placed]) -> LeftoverReason {
  proved require 0 <= index < @sightings.size
  proved require every each in placed { @keeps_rules(each) }

  claim @is_reason_left(result, index, placed)

  if @directions[index] is none { return :no_ray }
  :outdone(placed.find_where(each => @is_outdone(index, each)) else return :no_agreement)
}

fn Input.is_outdone(self, index: Int, placed: Placed) -> Bool {
  proved require 0 <= index < @sightings.size
  proved require @keeps_rules(placed)

  claim result == outdoes(@cameras, @sightings, placed.marker, placed.target, index, @options)

  Sighting { camera, pixel } = @sightings[index]
  @expected(index, placed.target) is :at(expected)
    and (expected - pixel).length() <= @options.max_error
    and placed.marker.used.any(entry => @sightings.get(entry.sighting)?.camera == camera)
}
