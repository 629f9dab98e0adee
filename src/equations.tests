import random { Rng }
import ./scenes { any_point }

fn any_equations(edit rng: Rng, springs: Size) -> Equations {
  var equations = Equations.new()
  for _ in 0..springs { equations.add(any_point(edit rng, 1.0), rng.normal(), 1.0) }
  equations
}

fn keeps(change: Change, bounds: [Bound], tolerance: F64) -> Bool {
  bounds.all(bound => bound.slack + bound.rate.dot(change) >= -tolerance)
}

test "with no bounds, the change is the plain solution" (seed: u32) {
  var rng = random.new(seed)
  equations = any_equations(edit rng, 8)
  plain = equations.solve(-F64.infinity(), F64.infinity())
  expect equations.solve_within([], 1.0) is some(change) and (change - plain).length() < 1e-9
}

fn expect_best_change(seed: u32) {
  var rng = random.new(seed)
  (equations, allowed) = (any_equations(edit rng, 8), any_point(edit rng, 3.0))
  bounds = List.filled_by(rng.between(1, 9), _ => {
    rate = any_point(edit rng, 1.0)
    Bound { rate, slack: rng.float() - rate.dot(allowed) }
  })

  // Cameras that are in one place give the same bound twice.
  change = equations.solve_within(bounds + bounds, 1.0) else panic("one change is allowed")
  expect keeps(change, bounds, 1e-9)
  expect equations.gain(change) >= equations.gain(allowed)
  for _ in 0..200 {
    other = change + any_point(edit rng, 0.01)
    if keeps(other, bounds, 0.0) { expect equations.gain(change) >= equations.gain(other) }
  }
}

test "a change keeps every bound, and none nearby that does is better" (seed: u32) {
  expect_best_change(seed)
}

test "a bound that once clashed with a copy of itself, by rounding" {
  expect_best_change(2292715398)
}

test "an unknown that no spring pulls on moves only as far as a bound needs" {
  var equations = Equations.new()
  equations.add(vec3(1.0, 0.0, 0.0), 2.0, 1.0)
  equations.add(vec3(0.0, 1.0, 0.0), 3.0, 1.0)
  (slack, z) = each((4.0, 0.0), (-4.0, -4.0))
  bound = Bound { rate: vec3(0.0, 0.0, -1.0), slack }
  expect equations.solve_within([bound], 1.0) == vec3(2.0, 3.0, z)
}

test "bounds that clash allow no change" {
  var rng = random.new(1)
  bounds = [1.0, -1.0].map(side => Bound { rate: vec3(0.0, 0.0, side), slack: -1.0 })
  expect any_equations(edit rng, 8).solve_within(bounds, 1.0) is none
}
