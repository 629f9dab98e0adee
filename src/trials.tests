import random
import ./scenes { any_ring, origin, sightings_of, views_of }

test "a search may use its last trial, and is only unfinished if it wants another" {
  var rng = random.new(1), trials = Trials(1)
  cameras = any_ring(edit rng, 2)
  views = views_of(cameras, sightings_of(edit rng, cameras, origin, 0.0))
  expect trials.fit(views, 2.0) is not none
  expect trials.choice(is_tied: false) == :clear and trials.choice(is_tied: true) == :tied

  expect trials.fit(views, 2.0) fails OutOfTrials {}
  expect trials.choice(is_tied: each(false, true)) == :unfinished
}
