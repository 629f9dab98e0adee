// Draws a ray as another camera sees it, which is known as an epipolar line.

import vectors { vec2, vec3 }
import ./camera { Camera, Ray, baseline }
import ./lens { Optics, Pixel, Slope }

// How many pixels the segments may stray from the curve, where that's checked.
const tolerance = 0.02

// `from` is the end that's nearer to the ray's origin. A ray that's seen end on is a single pixel.
pub data Segment { from: Pixel, to: Pixel }

// The part of a ray that's in a picture, from near to far. A lens with no distortion gives at most
// one segment. Distortion bends the line, which then takes many, and may leave the picture and come
// back. There are none if the camera can't see any of the ray.
pub data SearchLine { segments: List<Segment> }

// Returns how many pixels away the line is, or infinity if it's empty.
pub fn SearchLine.distance(self, pixel: Pixel) -> F64 {
  @segments.map(segment => segment.distance(pixel)).min() else F64.infinity()
}

fn Segment.distance(self, pixel: Pixel) -> F64 {
  along = @to - @from
  if along.length_squared() == 0.0 { return (pixel - @from).length() }
  share = (pixel - @from).dot(along) / along.length_squared()
  (pixel - @from.mix(@to, share.clamp(0.0, 1.0))).length()
}

pub fn trace_ray(ray: Ray, camera: Camera) -> SearchLine {
  (near, far) = visible_slopes(ray, camera) else return SearchLine { segments: [] }
  var segments = List<Segment>()
  add_chords(edit segments, camera.optics, near, far, 16)
  SearchLine { segments }
}

// Returns the ends of the part of the ray that's in front of the camera and within the picture's
// reach. Before distortion, that part is straight.
fn visible_slopes(ray: Ray, camera: Camera) -> (Slope, Slope)? {
  if not ray.origin.is_finite() { return none }

  // The camera sees each point of the ray in a direction that's a mix of these two.
  far = try camera.to_local(ray.direction).normalize()
  var near = camera.to_local(baseline(camera.position, ray.origin)).normalize() else far
  reach = camera.optics.picture_reach

  // A ray that's in line with the camera is seen end on, if at all.
  if near.cross(far).length() < 1e-12 {
    ahead = if far.z > 0.0 { far } else { near }
    slope = ahead.xy() / ahead.z
    return if ahead.z > 0.0 and slope.length() <= reach { (slope, slope) } else { none }
  }

  // Only what's in front of the camera is inside all four sides of this pyramid.
  var span = Span {}
  for side in [vec2(1.0, 0.0), vec2(-1.0, 0.0), vec2(0.0, 1.0), vec2(0.0, -1.0)] {
    inward = vec3(side.x, side.y, reach)
    span = try span.where_positive(near.dot(inward), far.dot(inward))
  }

  (first, last) = (near.mix(far, span.start), near.mix(far, span.end))
  within_circle(first.xy() / first.z, last.xy() / last.z, reach)
}

// Returns the part of the line from `a` to `b` that's within `radius` of (0, 0).
fn within_circle(a: Slope, b: Slope, radius: F64) -> (Slope, Slope)? {
  way = (b - a).normalize() else return if a.length() <= radius { (a, b) } else { none }
  half_chord_squared = radius * radius - a.cross(way).powi(2)
  if half_chord_squared < 0.0 { return none }
  (middle, half_chord) = (-a.dot(way), half_chord_squared.sqrt())
  (start, end) = (max(middle - half_chord, 0.0), min(middle + half_chord, (b - a).length()))
  if start <= end { (a + way * start, a + way * end) } else { none }
}

// Follows the distorted line across the picture with straight pieces, by halving it at most
// `halvings` times. Each halving cuts the gap to a quarter, so 16 are enough for a bend of
// millions of pixels.
fn add_chords(edit segments: List<Segment>, optics: Optics, a: Slope, b: Slope, halvings: u8) {
  decreases halvings

  chord = Segment { from: optics.pixel(a), to: optics.pixel(b) }
  var gap = 0.0
  for i in 1..8 {
    gap = max(gap, chord.distance(optics.pixel(a.mix(b, F64(i) / 8.0))))
    if gap > tolerance { break }
  }

  if gap <= tolerance or halvings == 0 {
    // The curve may be in the picture where its chord is just outside. Between the places that
    // were checked, the gap can be a little wider.
    if crop(chord, optics, gap * 1.25) is some(segment) { segments.push(segment) }
    return
  }

  middle = a.mix(b, 0.5)
  add_chords(edit segments, optics, a, middle, halvings - 1)
  add_chords(edit segments, optics, middle, b, halvings - 1)
}

// Returns the part of a segment that's within `margin` pixels of the picture, moved into it.
fn crop(segment: Segment, optics: Optics, margin: F64) -> Segment? {
  (low, high) = optics.lens.corners()
  (least, most) = (low - vec2(margin, margin), high + vec2(margin, margin))
  Segment { from, to } = segment
  var span = Span {}
  for axis in 0..2 {
    span = try span.where_positive((from - least).component(axis), (to - least).component(axis))
    span = try span.where_positive((most - from).component(axis), (most - to).component(axis))
  }

  Segment {
    from: from.mix(to, span.start).max(low).min(high),
    to: from.mix(to, span.end).max(low).min(high),
  }
}

// A part of a line, as fractions of the way along it.
data Span { start: F64 = 0.0, end: F64 = 1.0 }

// Keeps the part where a value isn't negative. The value goes evenly from `first` to `last` along
// the whole line.
fn Span.where_positive(self, first: F64, last: F64) -> Span? {
  if first < 0.0 and last < 0.0 { return none }
  zero = first / (first - last)
  start = if first < 0.0 { max(@start, zero) } else { @start }
  end = if last < 0.0 { min(@end, zero) } else { @end }
  if start <= end { Span { start, end } } else { none }
}
