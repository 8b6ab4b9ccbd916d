// Algebras of up to 64 axes, and sparse values in them. These are drawn from a seed, since
// generated numbers lean toward zero and would seldom reach the last axes.

import multivector { Algebra, Multivector, Square }
import random
import multivector/scalar { Scalar }

pub const names: List<Text> = List.filled_by(64, index => "e{index}")

// Half of the draws have all 64 axes. Half have few axes that square to zero, or most products of
// long terms would vanish.
pub fn squares(edit rng: random.Rng) -> List<Square> {
  dimension = if rng.below(2) == 0 { 64 } else { 7 + rng.below(57) }
  axes_per_null = if rng.below(2) == 0 { 3 } else { 40 }
  List.filled_by(dimension, _ => {
    if rng.below(axes_per_null) == 0 { Square.zero } else { Square.all[rng.below(2)] }
  })
}

pub fn algebra<S: Scalar>(squares: [Square]) -> Algebra<S> {
  Algebra<S>.new(List.filled_by(squares.size, index => (names[index][..], squares[index])))
}

// Returns the positions of `count` different axes, in any order.
pub fn places(dimension: Int, count: Int, edit rng: random.Rng) -> List<Int> {
  var all = List.filled_by(dimension, index => index)
  rng.shuffle(edit all)
  all.truncate(count)
  all
}

pub fn names_at(places: [Int]) -> List<Str> { places.map(place => names[place][..]) }

pub fn euclidean<S: Scalar>(dimension: Size) -> Algebra<S> {
  algebra<S>(List.filled(dimension, Square.one))
}

pub fn vector_of<S: Scalar>(space: Algebra<S>, coordinate: fn(Int) -> S) -> Multivector<S> {
  space.vector(List.filled_by(space.dimension(), coordinate))
}

// A multiple of the plane of the axis at `place` and the next one.
pub fn plane<S: Scalar>(space: Algebra<S>, amount: S, place: Int) -> Multivector<S> {
  space.term(amount, names_at([place, place + 1]))
}
