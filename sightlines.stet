// Recovers 3D points from where they appear in several known camera views.

pub module

must only panic explicitly

part frame, src/answer, src/input, src/rules

import ./src/camera
import ./src/consensus
import ./src/depth { Beam, has_depth, keeps_depth_rules }
import ./src/epipolar
import ./src/fit { Fit, members }
import ./src/grouping { Group, Grouping }
import ./src/lens
import ./src/position { position_with_depth, spot_for_position }
import ./src/spacing { Spacing }
import ./src/spot { Spot, View, toward }
import ./src/trials
import ./src/verdicts {
  Expected, Verdicts, has_distinct_cameras, is_in_order, is_true_reason, judge, lists_each_once,
}

pub type Vector = camera.Vector
pub type Pixel = lens.Pixel
pub type Ray = camera.Ray
pub type Lens = lens.Lens
pub type Camera = camera.Camera
pub type CameraError = camera.CameraError
pub type Sighting = spot.Sighting
pub type Used = verdicts.Used
pub type Rejected = verdicts.Rejected
pub type Reason = verdicts.Reason
pub type Choice = trials.Choice
pub type SearchLine = epipolar.SearchLine
pub type Segment = epipolar.Segment

pub data Options {
  // How many pixels a sighting that's used may be from where the answer appears. Over 0.
  max_error: F64 = 2.0,
  // Rays that cross at less than this give only a direction. From 0 to 90.
  min_angle_degrees: F64 = 1.0,
  // How many cameras have to agree. At least 2.
  min_views: Int = 2,
  // How many sets of views may be tried to make sure that none is larger, after every pair has been
  // tried. Without a limit, many sightings near the error limit could take hours. At least 0.
  max_trials: Int = 20_000,
  // The least distance that a marker can be from a camera that sees it, in a straight line and in
  // the world's units. Finite, and at least 0.
  min_distance: F64 = 0.0,
  // The least distance between two positions in a frame, in a straight line and in the world's
  // units. Finite, and at least 0. `locate` checks that, and otherwise takes no notice of it.
  min_spacing: F64 = 0.0,
}

pub type Estimate =
  | position(Vector)
  // The views agree, but can't tell how far along this ray the marker is. The ray starts at the
  // lowest-numbered camera that's used.
  | direction(Ray)
  // Too few views agree.
  | unknown

// `used` and `rejected` are each in the order of the caller's sightings.
pub data Location { estimate: Estimate, used: List<Used>, rejected: List<Rejected>, choice: Choice }

pub type LocateError =
  | bad_max_error
  | bad_min_angle
  | bad_min_views
  | bad_max_trials
  | bad_min_distance
  | bad_min_spacing
  // The sighting at this index names a camera that isn't in the list.
  | no_such_camera(Int)

pub LocateError is Shown {
  fn text(self) -> Text {
    match self {
      :bad_max_error => "max_error has to be finite and over 0"
      :bad_min_angle => "min_angle_degrees has to be from 0 to 90"
      :bad_min_views => "min_views has to be at least 2"
      :bad_max_trials => "max_trials can't be negative"
      :bad_min_distance => "min_distance has to be finite and at least 0"
      :bad_min_spacing => "min_spacing has to be finite and at least 0"
      :no_such_camera(index) => "sighting {index} names a camera that isn't in the list"
    }
  }
}

// Finds one marker from its sightings. A camera may have several, as candidates, and at most one of
// them is used. A bad sighting is rejected, and only a bad option or camera index fails the call.
pub fn locate(cameras: [Camera], sightings: [Sighting], options: Options = Options {}) -> Location
    fails LocateError {
  claim succeeds == is_good_input(cameras, sightings, options)
  claim if succeeds {
    lists_each_once(result.used, result.rejected, sightings.size)
  }

  claim if succeeds { is_in_order(result.used, result.rejected) }
  claim if succeeds and result.estimate is not :unknown {
    has_enough_cameras(result.used, sightings, options)
  }

  claim if succeeds and placement_of(result.estimate) is some(estimate) {
    any target: Target {
      stands_at(cameras, sightings, estimate, result.used, target, options)
        and has_true_reasons(cameras, sightings, result.used, result.rejected, target, options)
    }
  }

  claim if succeeds and result.estimate is :unknown {
    result.used.is_empty() and every entry in result.rejected {
      if direction_of(cameras, sightings, entry.sighting) is none {
        entry.reason is :no_ray
      } else {
        entry.reason is :no_agreement
      }
    }
  }

  input = Input.of(cameras, sightings, options)
  views = input.sorted_views()
  limit = options.max_error
  first = consensus.from_pairs(views, limit) else return input.as_unknown(:clear)
  (best, choice) = consensus.largest(views, first, limit, options.min_views, options.max_trials)
  Answer { estimate, used, rejected, .. } =
    input.answer(input.lone_draft(best)) else return input.as_unknown(choice)
  Location { estimate: estimate.as_estimate(), used, rejected, choice }
}

// Returns where in a camera's picture to look for something that's on a ray. The ray may come from
// another camera's sighting, by `Camera.ray`, or from an estimate that's only a direction.
pub fn search_line(ray: Ray, camera: Camera) -> SearchLine { epipolar.trace_ray(ray, camera) }
