import random
import ./lens { Lens }
import ./scenes { aimed, any_point, barrel, origin, pinhole, pixel_of, strong_barrel }

const pincushion = Lens { ..pinhole, cx: 700.0, k1: 0.3, k3: 0.1, p2: 0.01 }

fn looking_north() -> Camera { aimed(origin, vec3(0.0, 1.0, 0.0)) }

fn is_segment(line: SearchLine, from: Pixel, to: Pixel) -> Bool {
  line.segments is [only] and (only.from - from).length() < 1e-6 and (only.to - to).length() < 1e-6
}

test "a ray from beside the camera runs from the picture's edge to its vanishing point" {
  ray = Ray { origin: vec3(-1.0, 0.0, 0.0), direction: vec3(0.0, 1.0, 0.0) }
  line = trace_ray(ray, looking_north())
  expect is_segment(line, vec2(-0.5, 540.0), vec2(960.0, 540.0))
  expect line.distance(vec2(100.0, 543.0)).is_near(3.0, 1e-6)
  expect line.distance(vec2(963.0, 544.0)).is_near(5.0, 1e-6)
}

test "a ray that passes the camera runs from its origin to the picture's edge" {
  ray = Ray { origin: vec3(0.0, 10.0, 1.0), direction: vec3(0.0, -1.0, 0.0) }
  expect is_segment(trace_ray(ray, looking_north()), vec2(960.0, 440.0), vec2(960.0, -0.5))
}

test "a ray that's seen end on is one pixel" {
  way = vec3(0.1, 1.0, 0.0)
  (start, sign) = each((0.0, 1.0), (-3.0, 1.0), (3.0, 1.0), (3.0, -1.0))
  line = trace_ray(Ray { origin: way * start, direction: way * sign }, looking_north())
  expect is_segment(line, vec2(1060.0, 540.0), vec2(1060.0, 540.0))
}

test "a ray that the camera can't see has no line" {
  ray = each(
    Ray { origin: vec3(1.0, -1.0, 0.0), direction: vec3(-1.0, 0.0, 0.0) },
    Ray { origin: vec3(0.0, 1.0, 0.6), direction: vec3(1.0, 0.0, 0.0) },
    Ray { origin, direction: vec3(0.0, -1.0, 0.0) },
    Ray { origin, direction: origin },
    Ray { origin: vec3(F64.nan(), 0.0, 0.0), direction: vec3(0.0, 1.0, 0.0) },
  )

  line = trace_ray(ray, looking_north())
  expect line.segments.is_empty()
  expect line.distance(vec2(960.0, 540.0)) == F64.infinity()
}

fn any_ray_and_camera(seed: u32, lens: Lens) -> (Ray, Camera) {
  var rng = random.new(seed)
  ray = Ray { origin: any_point(edit rng, 3.0), direction: any_point(edit rng, 1.0) }
  (ray, aimed(any_point(edit rng, 3.0), any_point(edit rng, 1.0), lens))
}

test "every point of a ray that's in the picture is on the line" (seed: u32) {
  (ray, camera) = any_ray_and_camera(seed, each(pinhole, barrel, strong_barrel, pincushion))
  line = trace_ray(ray, camera)
  for i in -40..100 {
    pixel = camera.project(ray.at((1.1).powi(i))) else continue
    if 0.0 <= pixel.x <= 1920.0 and 0.0 <= pixel.y <= 1080.0 { expect line.distance(pixel) < 0.05 }
  }
}

test "the line is in the picture, and only where the ray is" (seed: u32) {
  (ray, camera) = any_ray_and_camera(seed, each(pinhole, barrel, pincushion))
  toward_origin = (ray.origin - camera.position).normalize_or_zero()
  normal = toward_origin.cross(ray.direction).normalize_or_zero()
  for segment in trace_ray(ray, camera).segments {
    for pixel in [segment.from, segment.to] {
      expect -0.5 <= pixel.x <= 1920.5 and -0.5 <= pixel.y <= 1080.5

      // The pixel's own ray is in the plane of the other, between its origin and its far end.
      sight = (camera.ray(pixel) else panic("it's in the picture")).direction
      expect sight.dot(normal).abs() < 1e-4
      expect toward_origin.cross(sight).dot(normal) > -1e-4
      expect sight.cross(ray.direction).dot(normal) > -1e-4
    }
  }
}

test "a curved line's segments join up, from near to far" {
  ray = Ray { origin: vec3(-2.0, 4.0, 1.5), direction: vec3(1.0, 1.0, 0.5) }
  camera = aimed(origin, vec3(0.0, 1.0, 0.0), Lens { ..pinhole, k1: -0.25, k2: 0.08 })
  segments = trace_ray(ray, camera).segments
  expect segments.size > 10
  expect (segments[0].from - pixel_of(camera, ray.origin)).length() < 1e-6
  for i in 1..segments.size {
    expect (segments[i].from - segments[i - 1].to).length() < 1e-6
  }
}

test "a line with no length is kept just if it's within the circle" {
  (inside, outside) = (vec2(0.5, 0.5), vec2(1.0, 1.0))
  expect within_circle(inside, inside, 1.0) == (inside, inside)
  expect within_circle(outside, outside, 1.0) is none
}
