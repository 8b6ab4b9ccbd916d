// A tour of the package: a rotation, an intersection, an inverse, factors, an animation and a turn.

import multivector { Algebra, TurnError, Versor }
import multivector/fraction { Fraction }

fn rotate_in_space() {
  space = Algebra<F64>.euclidean(["x", "y", "z"])

  // This turns by 60 degrees, from x toward y.
  rotor = space.term(-F64(60).to_radians() / 2.0, ["x", "y"]).exponential()
  moved = rotor.apply(space.vector([2.0, 0.0, 1.0]))
  coordinates = ["x", "y", "z"].map(name => moved.coefficient([name]).to_fixed(3))
  Console.print("(2, 0, 1) turns to ({coordinates.join(", ")})")
}

fn intersect_lines() {
  // With one axis that squares to zero, the vector (a, b, c) is the line ax + by + c = 0. The dual
  // of a point is a multiple of (x, y, 1).
  plane = Algebra<Int>.new([("x", :one), ("y", :one), ("w", :zero)])
  crossing = plane.vector([1, 0, -2]).outer(plane.vector([1, 1, -5]))
  Console.print("x = 2 meets x + y = 5 at {crossing.dual()}")

  mirror = plane.vector([1, 0, -10])
  Console.print("its image in x = 10 is {mirror.apply(crossing).dual().negated()}")
}

fn invert_in_spacetime() {
  spacetime = Algebra<Fraction>.new([("t", :one), ("x", :minus_one)])
  for value in [
    spacetime.vector([Fraction(2), Fraction(1)]),
    spacetime.vector([Fraction(1), Fraction(1)]),
  ] {
    if value.inverse() is some(inverse) {
      Console.print("{value} has the inverse {inverse}")
    } else {
      Console.print("{value} has no inverse")
    }
  }
}

fn factor() {
  space = Algebra<Int>.euclidean(["x", "y", "z"])
  area = space.vector([1, 2, 3]).outer(space.vector([4, 5, 6]))
  if area.outer_factors() is some(factors) {
    Console.print("{area} is {factors.scale} times the outer product of {factors.vectors}")
  }

  quarter_turn = space.one().minus(space.term(1, ["x", "y"]))
  if quarter_turn.geometric_factors() is some(factors) {
    Console.print("{quarter_turn} is made of the mirrors {factors.vectors}")
  }
}

fn animate() {
  space = Algebra<F64>.new([("x", :one), ("y", :one), ("z", :one), ("w", :zero)])

  // A body starts 1 along x. It ends a quarter turn around the z axis and 8 higher, which is a
  // screw.
  start = Versor.new(space.term(1.0 / 2.0, ["x", "w"]).exponential())
  turn = Versor.new(space.term(-F64(90).to_radians() / 2.0, ["x", "y"]).exponential())
  lift = Versor.new(space.term(8.0 / 2.0, ["z", "w"]).exponential())
  end = start.then(turn).then(lift)

  corner = space.vector([1.0, 1.0, 1.0, 1.0]).undual()
  for frame in 0..=4 {
    pose = start.blend(end, F64(frame) / 4.0)
    degrees = (2.0 * pose.logarithm().coefficient(["y", "x"])).to_degrees()
    place = pose.apply(corner).dual()
    coordinates = ["x", "y", "z"].map(name => place.coefficient([name]).to_fixed(3)).join(", ")
    Console.print("frame {frame}: turned {degrees.to_fixed(1)} degrees, corner at ({coordinates})")
  }
}

fn aim() {
  space = Algebra<F64>.euclidean(["x", "y", "z"])
  (ahead, up) = (space.axis("x"), space.axis("z"))
  for target in [space.vector([3.0, 0.0, 4.0]), space.vector([-2.0, 0.0, 0.0])] {
    // Any half turn would face backward. This one keeps the camera upright.
    turn = ahead.turn_to(target) catch TurnError.opposite { Versor.new(up.dual()) }
    coordinates = ["x", "y", "z"].map(name => turn.apply(up).coefficient([name]).to_fixed(3))
    Console.print("aimed at {target}, the camera's top faces ({coordinates.join(", ")})")
  }
}

fn main() {
  rotate_in_space()
  intersect_lines()
  invert_in_spacetime()
  factor()
  animate()
  aim()
}
