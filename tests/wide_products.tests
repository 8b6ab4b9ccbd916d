// Compares the arithmetic in algebras of up to 64 axes with a model that works as one would by
// hand. The model shares no code with the package, and has no bit masks.

import multivector { Algebra, Multivector, Square }
import random
import ./wide_samples

// A multiple of the geometric product of the axes at these positions, in this order.
data Word { coefficient: Int, axes: List<Int> }

// Swaps neighbors until they're in order, and replaces each repeated axis by its square.
fn simplified(squares: [Square], word: Word) -> Word {
  var row = List<Int>(), coefficient = word.coefficient
  for axis in word.axes {
    var at = row.size
    while at > 0 and row[at - 1] > axis {
      at -= 1
      coefficient = -coefficient
    }

    if at == 0 or row[at - 1] != axis {
      row.insert(at, axis)
      continue
    }

    row.remove(at - 1)
    match squares[axis] {
      :one => {}
      :minus_one => coefficient = -coefficient
      :zero => coefficient = 0
    }
  }

  Word { coefficient, axes: row }
}

// Keeps a pair's product if its grade is `wanted(left grade, right grade)`, or if that's none.
fn product(squares: [Square], a: [Word], b: [Word], wanted: fn(Int, Int) -> Int?) -> List<Word> {
  var found = List<Word>()
  for left in a {
    for right in b {
      joined = Word {
        coefficient: left.coefficient * right.coefficient,
        axes: left.axes + right.axes,
      }

      word = simplified(squares, joined)
      if (wanted(left.axes.size, right.axes.size) else word.axes.size) == word.axes.size {
        found.push(word)
      }
    }
  }

  found
}

fn negated(word: Word) -> Word { Word { ..word, coefficient: -word.coefficient } }

// The axes that the word lacks, with the sign that makes the two the whole space.
fn dual(squares: [Square], word: Word) -> Word {
  others = List.filled_by(squares.size, axis => axis).filter(axis => not word.axes.has(axis))
  whole = simplified(squares, Word { ..word, axes: word.axes + others })
  Word { ..whole, axes: others }
}

fn expect_same(squares: [Square], value: Multivector<Int>, words: [Word]) {
  var expected = Map<List<Text>, Int>()
  for word in words.map(unordered => simplified(squares, unordered)) {
    expected.get_or_insert(
      word.axes.map(axis => copy wide_samples.names[axis]),
      0,
    ) += word.coefficient
  }

  expected.retain((_, coefficient) => coefficient != 0)
  expect Map.of(value.components(), part => (part.axes, part.coefficient)) == expected
  expect value.components().size == expected.size
  expect value.grades() == Set.of(expected.map((axes, _) => axes.size)).keys().sorted()
  for axes, coefficient in expected {
    expect value.coefficient(axes.map(name => name[..])) == coefficient
  }
}

// Each word is the start or the end of one list of axes, so that pairs are often nested or apart.
fn draw_words(pool: [Int], edit rng: random.Rng) -> List<Word> {
  List.filled_by(rng.below(5), _ => {
    cut = rng.below(pool.size + 1)
    var axes = if rng.below(2) == 0 { copy pool[..cut] } else { copy pool[cut..] }
    rng.shuffle(edit axes)
    Word { coefficient: rng.below(7) - 3, axes }
  })
}

fn draw_pool(dimension: Int, edit rng: random.Rng) -> List<Int> {
  wide_samples.places(dimension, if rng.below(2) == 0 { 4 } else { dimension }, edit rng)
}

fn value(space: Algebra<Int>, words: [Word]) -> Multivector<Int> {
  var total = space.zero()
  for word in words {
    total = total.plus(space.term(word.coefficient, wide_samples.names_at(word.axes)))
  }

  total
}

test "every axis squares to what was declared, and swaps with the others" (seed: u64) {
  var rng = random.new(seed)
  squares = wide_samples.squares(edit rng)
  space = wide_samples.algebra<Int>(squares)
  for place, square in squares {
    axis = space.axis(wide_samples.names[place])
    expect axis == space.vector(List.filled_by(squares.size, at => Int(at == place)))
    expect axis.times(axis) == space.scalar(match square {
      :one => 1
      :minus_one => -1
      :zero => 0
    })

    other = space.axis(wide_samples.names[(place + 1 + rng.below(squares.size - 1)) % squares.size])
    expect axis.times(other) == other.times(axis).negated() and axis.times(other).grades() == [2]
  }
}

test "sums and products match those found by hand" (seed: u64) {
  var rng = random.new(seed)
  squares = wide_samples.squares(edit rng)
  space = wide_samples.algebra<Int>(squares)
  pool = draw_pool(squares.size, edit rng)
  (left, right) = (draw_words(pool, edit rng), draw_words(pool, edit rng))
  (a, b) = (value(space, left), value(space, right))
  expect_same(squares, a.plus(b), left + right)
  expect_same(squares, a.minus(b), left + right.map(negated))
  expect_same(squares, a.times(b), product(squares, left, right, (_, _) => none))
  expect_same(squares, a.outer(b), product(squares, left, right, (r, s) => r + s))
  expect_same(squares, a.inner(b), product(squares, left, right, (r, s) => (r - s).abs()))
  expect_same(squares, a.left_contraction(b), product(squares, left, right, (r, s) => s - r))
  expect_same(squares, a.right_contraction(b), product(squares, left, right, (r, s) => r - s))
  expect a.scalar_product(b)
    == product(squares, left, right, (_, _) => 0).sum(word => word.coefficient)
}

test "parts, involutions and duals match those found by hand" (seed: u64) {
  var rng = random.new(seed)
  squares = wide_samples.squares(edit rng)
  space = wide_samples.algebra<Int>(squares)
  words = draw_words(draw_pool(squares.size, edit rng), edit rng)
  a = value(space, words)
  expect_same(squares, a.even_part(), words.filter(word => word.axes.size % 2 == 0))
  expect_same(squares, a.odd_part(), words.filter(word => word.axes.size % 2 == 1))
  for grade in a.grades() {
    expect_same(squares, a.grade(grade), words.filter(word => word.axes.size == grade))
  }

  backward = words.map(word => Word { ..word, axes: word.axes.reversed() })
  expect_same(squares, a.reversed(), backward)
  expect a.involuted() == a.even_part().minus(a.odd_part())
  expect a.conjugated() == a.reversed().involuted()

  whole = Word { coefficient: 1, axes: List.filled_by(squares.size, axis => axis) }
  expect_same(squares, a.dual(), words.map(word => dual(squares, word)))
  expect_same(squares, a.metric_dual(), product(squares, backward, [whole], (_, _) => none))
  expect a.dual().undual() == a and a.regressive(space.pseudoscalar()) == a
}
