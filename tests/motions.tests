// Motions whose answers are known another way: by a schoolbook formula, or from how they were
// drawn.

import multivector { Algebra, Multivector, Square }
import random
import multivector/scalar { Scalar }
import ./samples

// The first terms of the exponential's series, added up just as it's defined.
pub fn series<S: Scalar>(area: Multivector<S>, length: Int) -> Multivector<S> {
  var total = area.algebra.zero(), term = area.algebra.one(), count = S.zero()
  for _ in 0..length {
    total = total.plus(term)
    count = count.plus(S.one())
    term = term.times(area).divided_by(count) else panic("these scalars can always divide")
  }

  total
}

// Reflects a vector by the schoolbook formula.
pub fn reflected(vector: Multivector<F64>, mirror: Multivector<F64>) -> Multivector<F64> {
  vector.minus(mirror.scaled(2.0 * vector.scalar_product(mirror) / mirror.scalar_product(mirror)))
}

// Two to six axes that all square alike, but for at most one.
pub fn draw_usual_space(edit rng: random.Rng) -> Algebra<F64> {
  var squares = List.filled(min(2 + rng.below(7), 6), Square.all[rng.below(2)])
  squares[rng.below(squares.size)] = Square.all[rng.below(3)]
  samples.with_squares<F64>(squares)
}

// A motion whose exponential and logarithm are known, since it's made of separate planes.
pub data Known { area: Multivector<F64>, rotation: Multivector<F64> }

// Pairs the axes off. Each pair turns by a drawn half angle, boosts, or translates by up to
// `length`. A few mirrors then tilt and shift the planes.
pub fn draw_known(
  space: Algebra<F64>,
  length: F64,
  edit rng: random.Rng,
  draw_angle: fn(edit random.Rng) -> F64,
) -> Known {
  var names = space.axes().map(axis => axis.name[..]), area = space.zero(), rotation = space.one()
  rng.shuffle(edit names)
  for pair in names.chunks(2) {
    if pair.size < 2 { continue }
    plane = space.term(1.0, pair)
    (square, share) = (plane.scalar_product(plane), rng.float() * 2.0 - 1.0)
    (amount, cosine, sine) = if square < 0.0 {
      angle = draw_angle(edit rng).copysign(share)
      (angle, angle.cos(), angle.sin())
    } else if square > 0.0 {
      (3.0 * share, (3.0 * share).cosh(), (3.0 * share).sinh())
    } else {
      (length * share, 1.0, length * share)
    }

    area = area.plus(plane.scaled(amount))
    rotation = rotation.times(space.scalar(cosine).plus(plane.scaled(sine)))
  }

  for _ in 0..rng.below(4) {
    mirror = draw_mirror(space, length, edit rng)
    (area, rotation) = (mirror.apply(area), mirror.apply(rotation))
  }

  Known { area, rotation }
}

// A vector that's far from null, and up to `length` long on a null axis.
pub fn draw_mirror(space: Algebra<F64>, length: F64, edit rng: random.Rng) -> Multivector<F64> {
  loop {
    mirror = space.vector(space.axes().map(axis => {
      (rng.float() * 2.0 - 1.0) * if axis.square == :zero { length } else { 1.0 }
    }))

    if mirror.scalar_product(mirror).abs() > 0.7 { return mirror }
  }
}
