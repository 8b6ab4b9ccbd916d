// Runs each hard job on values that are too large for generated tests: full ones in eight
// dimensions, and sparse ones in 64.

import big { Integer }
import multivector { Algebra, Multivector, Square }
import random
import multivector/fraction { Fraction }
import multivector/scalar { Scalar }

// The first axis squares to zero, and every third one after it to minus one.
fn mixed_algebra<S: Scalar>(dimension: Size) -> Algebra<S> {
  names = List.filled_by(dimension, index => "e{index}")
  Algebra<S>.new(List.filled_by(dimension, index => (names[index][..], square_of(index))))
}

fn euclidean_algebra<S: Scalar>(dimension: Size) -> Algebra<S> {
  names = List.filled_by(dimension, index => "e{index}")
  Algebra<S>.euclidean(names.map(name => name[..]))
}

fn square_of(index: Int) -> Square {
  if index == 0 { :zero } else if index % 3 == 0 { :minus_one } else { :one }
}

fn full_value<S: Scalar>(space: Algebra<S>, draw: fn() -> S) -> Multivector<S> {
  var blades: List<Multivector<S>> = [space.one()], total = space.zero()
  for axis in space.axes() {
    blades.append(blades.map(blade => blade.outer(space.axis(axis.name))))
  }

  for blade in blades { total = total.plus(blade.scaled(draw())) }
  total
}

fn draw_vector<S: Scalar>(space: Algebra<S>, draw: fn() -> S) -> Multivector<S> {
  space.vector(List.filled_by(space.dimension(), _ => draw()))
}

fn is_close(a: Multivector<F64>, b: Multivector<F64>) -> Bool {
  a.minus(b).components().all(error => error.coefficient.abs() < 1e-11)
}

fn inverts_floats(edit rng: random.Rng) -> Bool {
  space = mixed_algebra<F64>(8)
  value = full_value(space, () => rng.float() - 0.5)
  value.inverse() is some(inverse) and is_close(value.times(inverse), space.one())
}

fn inverts_wide_floats(edit rng: random.Rng) -> Bool {
  space = mixed_algebra<F64>(64)
  a = draw_vector(space, () => rng.float() - 0.5)
  b = draw_vector(space, () => rng.float() - 0.5)
  [a, a.plus(space.one()), a.outer(b)].all(value => {
    value.inverse() is some(inverse) and is_close(value.times(inverse), space.one())
  })
}

fn inverts_fractions(edit rng: random.Rng) -> Bool {
  space = mixed_algebra<Fraction>(8)
  value = full_value(space, () => Fraction(rng.below(19) - 9))
  value.inverse() is some(inverse) and value.times(inverse) == space.one()
}

fn factors_a_blade(edit rng: random.Rng) -> Bool {
  space = mixed_algebra<Int>(64)
  var blade = space.one()
  for _ in 0..3 {
    blade = blade.outer(draw_vector(space, () => rng.below(19) - 9))
  }

  blade.outer_factors() is some(factors) and factors.product(space) == blade
}

fn factors_a_product(edit rng: random.Rng) -> Bool {
  space = mixed_algebra<Integer>(8)
  var product = space.one()
  for _ in 0..8 {
    product = product.times(draw_vector(space, () => Integer.from_int(rng.below(19) - 9)))
  }

  product.geometric_factors() is some(factors) and factors.product(space) == product
}

fn factors_the_whole_space() -> Bool {
  mixed_algebra<Int>(64).pseudoscalar().geometric_factors() is some(found)
    and found.vectors.size == 64
}

fn turns_a_full_area(edit rng: random.Rng) -> Bool {
  space = mixed_algebra<F64>(8)
  area = full_value(space, () => rng.float() - 0.5).grade(2)
  is_close(area.exponential().times(area.negated().exponential()), space.one())
}

fn turns_a_wide_blade(edit rng: random.Rng) -> Bool {
  space = mixed_algebra<F64>(64)
  a = draw_vector(space, () => rng.float() - 0.5)
  b = draw_vector(space, () => rng.float() - 0.5)
  a.outer(b).exponential().grades() == [0, 2]
}

// The coordinates spread over the whole range of floats.
fn turns_between_wide_vectors(edit rng: random.Rng) -> Bool {
  space = euclidean_algebra<F64>(64)
  from = draw_vector(space, () => (rng.float() - 0.5).ldexp(rng.below(2090) - 1070))
  to = draw_vector(space, () => rng.float() - 0.5)
  is_close(from.turn_to(to).apply(with_unit_length(from)), with_unit_length(to))
}

fn chains_and_blends_a_wide_turn(edit rng: random.Rng) -> Bool {
  space = euclidean_algebra<F64>(64)
  from = draw_vector(space, () => rng.float() - 0.5)
  turn = from.turn_to(draw_vector(space, () => rng.float() - 0.5))
  twice = turn.then(turn)
  thrice = turn.blend(twice, 2.0)
  thrice.value.grades() == [0, 2] and is_close(thrice.apply(from), turn.apply(twice.apply(from)))
}

// It has 4,096 terms.
fn rotates_in_twelve_planes() -> Bool {
  space = euclidean_algebra<F32>(24)
  var rotation = space.one()
  for pair in space.axes().chunks(2) {
    rotation = rotation.times(space.one().plus(space.term(0.9, pair.map(axis => axis.name[..]))))
  }

  F64(rotation.apply(space.axis("e0")).coefficient(["e1"])).is_near(-1.8 / 1.81, 1e-6)
    and rotation.inverse() is some(inverse)
    and (F64(inverse.scalar_part()) * F64(1.81).powi(12)).is_near(1.0, 1e-5)
    and rotation.is_product_of_vectors()
}

fn with_unit_length(vector: Multivector<F64>) -> Multivector<F64> {
  var length = 0.0
  for part in vector.components() { length = length.hypot(part.coefficient) }
  vector.scaled(1.0 / length)
}

fn confirm<E>(job: Str, passes: fn() -> Bool fails E) fails E {
  start = Clock.monotonic()
  if not passes() { panic("{job} failed") }
  Console.print("{job}: {Clock.monotonic() - start}")
}

fn main() {
  var rng = random.new(1)
  confirm("inverting floats", () => inverts_floats(edit rng))
  confirm("inverting wide floats", () => inverts_wide_floats(edit rng))
  confirm("inverting fractions", () => inverts_fractions(edit rng))
  confirm("factoring a blade", () => factors_a_blade(edit rng))
  confirm("factoring a product", () => factors_a_product(edit rng))
  confirm("factoring the whole space", () => factors_the_whole_space())
  confirm("turning by a full area", () => turns_a_full_area(edit rng))
  confirm("turning by a wide blade", () => turns_a_wide_blade(edit rng))
  confirm("turning between wide vectors", () => turns_between_wide_vectors(edit rng))
  confirm("chaining and blending a wide turn", () => chains_and_blends_a_wide_turn(edit rng))
  confirm("rotating in twelve planes", () => rotates_in_twelve_planes())
}
