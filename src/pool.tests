import random
import vectors { vec3 }
import ./scenes { any_point, any_ring, origin, sightings_of, views_of }

fn indexes(dots: [Dot]) -> List<Int> { dots.map(dot => dot.view.index) }

test "a view's companions are its marker's other views, if there are enough" {
  var rng = random.new(1)
  cameras = any_ring(edit rng, 4)
  low = sightings_of(edit rng, cameras, origin, 0.5)
  high = sightings_of(edit rng, cameras, vec3(0.0, 0.0, 0.9), 0.5)

  // The low marker has the even indexes.
  views = views_of(cameras, (low + high).sorted_by(sighting => sighting.camera))
  var pool = Pool.of(views, 2.0)
  expect indexes(pool.companions(views[2], 4, Set())) == [0, 4, 6]
  expect pool.companions(views[2], 5, Set()).is_empty()
  expect indexes(pool.companions(views[2], 3, Set.of([4]))) == [0, 6]
  expect pool.companions(views[2], 4, Set.of([4])).is_empty()

  pool.remove(views[..2])
  expect indexes(pool.companions(views[2], 2, Set())) == [4, 6]
}

test "a depth needs enough different cameras, and stretches that only touch share it" {
  var rng = random.new(1)
  cameras = any_ring(edit rng, 3)
  dots = Pool.of(views_of(cameras, sightings_of(edit rng, cameras, origin, 0.0)), 2.0).dots

  // The first camera's two overlap each other, and the second camera's last reaches neither.
  crossings = [
    (0, 1.0, 3.0),
    (0, 2.0, 4.0),
    (1, 4.0, 5.0),
    (1, 6.0, F64.infinity()),
    (2, 7.0, 8.0),
  ].map(((camera, least, most)) => Crossing { dot: dots[camera], stretch: Stretch { least, most } })

  starts_for = [2, 3, 4].map(size => at_one_depth(crossings, size).map(each => each.stretch.least))
  expect starts_for == [[1.0, 2.0, 4.0, 6.0, 7.0], [2.0, 4.0, 6.0, 7.0], []]
}

test "a crowd hides none of a marker's views" (seed: u32) {
  var rng = random.new(seed)
  cameras = any_ring(edit rng, 6)
  markers = List.filled_by(10, _ => sightings_of(edit rng, cameras, any_point(edit rng, 0.1), 2.0))

  // A view's index is 10 times its camera's, plus its marker's.
  views = views_of(cameras, markers.flatten().sorted_by(sighting => sighting.camera))
  own = views.filter(view => view.index % 10 == 0)
  first = own[rng.below(6)]
  found = indexes(Pool.of(views, 2.0).companions(first, 6, Set()))
  expect own.all(view => found.has(view.index) == (view.index != first.index))
}
