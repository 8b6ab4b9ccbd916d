// Declaring axes, and making values from them.

part of multivector

// What an axis gives when it's multiplied by itself.
pub type Square = one | minus_one | zero

pub data Axis { name: Text, square: Square }

pub type AxisError = too_many_axes(Int) | blank_name | repeated_axis(Text) | unknown_axis(Text)

AxisError is Shown {
  fn text(self) -> LogLine {
    match self {
      :too_many_axes(count) => "an algebra has at most {basis.max_axes} axes, and not {count}"
      :blank_name => "an axis needs a name"
      :repeated_axis(name) => "the axis {name} is named twice"
      :unknown_axis(name) => "there's no axis named {name}"
    }
  }
}

// Some named axes, with S as the type of their coefficients. Two algebras are equal if they have
// the same axes in the same order. Every value holds its algebra, so copies share one list.
pub type Algebra<S: Scalar> { declared: Frozen<List<Axis>>, metric: Metric }
  where declared.size <= basis.max_axes
  claim has_squares(@metric, @declared.value), has_distinct_names(@declared.value)

// Whatever the scalars, the rule that gives products their signs has each axis's declared square.
spec fn has_squares(metric: Metric, axes: [Axis]) -> Bool {
  every index in 0..min(axes.size, basis.max_axes) {
    (metric.null & basis.axis(index) != 0) == (axes[index].square == :zero)
      and (metric.negative & basis.axis(index) != 0) == (axes[index].square == :minus_one)
  }
}

spec fn has_distinct_names(axes: [Axis]) -> Bool {
  every j in 0..axes.size {
    every i in 0..j { axes[i].name != axes[j].name }
  }
}

Algebra is Equal

// Declares axes, as in `[("t", :one), ("x", :minus_one)]`. Their order orients the space.
pub fn Algebra.new(axes: [(Str, Square)]) -> Algebra<S> fails AxisError {
  claim succeeds
    == (axes.size <= 64 and every j in 0..axes.size {
      not axes[j].0.is_blank() and every i in 0..j { axes[i].0 != axes[j].0 }
    })

  claim if succeeds { are_declared(result.axes(), axes) }

  if axes.size > basis.max_axes { fail :too_many_axes(axes.size) }
  var declared = List<Axis>(), metric = Metric { negative: 0, null: 0 }
  for index, (name, square) in axes {
    invariant are_declared(declared, axes[..index]), has_distinct_names(declared)
    invariant has_squares(metric, declared), metric.null | metric.negative < 1 << index

    if name.is_blank() { fail :blank_name }
    if declared.any(axis => axis.name == name) { fail :repeated_axis(name) }
    declared.push(Axis { name, square })
    match square {
      :one => {}
      :minus_one => metric.negative |= basis.axis(index)
      :zero => metric.null |= basis.axis(index)
    }
  }

  Algebra { declared: Frozen.of(declared), metric }
}

spec fn are_declared(declared: [Axis], axes: [(Str, Square)]) -> Bool {
  declared.size == axes.size and every i in 0..axes.size {
    declared[i].name == axes[i].0 and declared[i].square == axes[i].1
  }
}

// Declares axes that all square to one.
pub fn Algebra.euclidean(names: [Str]) -> Algebra<S> fails AxisError {
  claim if succeeds {
    are_declared(result.axes(), names.map(name => (name, Square.one)))
  }

  Algebra<S>.new(names.map(name => (name, Square.one)))
}

pub fn Algebra.axes(self) -> [Axis] { @declared.value }

pub fn Algebra.dimension(self) -> Int { @declared.size }

pub fn Algebra.zero(self) -> Multivector<S> { @of([]) }

pub fn Algebra.one(self) -> Multivector<S> { @unit(0) }

pub fn Algebra.scalar(self, take value: S) -> Multivector<S> {
  claim if S.is_integer { result.is_exactly(self, dense.scalar(value.as_int())) }

  @of(terms.single(0, value))
}

// Returns the unit vector along an axis.
pub fn Algebra.axis(self, name: Str) -> Multivector<S> fails AxisError {
  claim succeeds == any axis in @axes() { axis.name == name }
  claim every index, axis in @axes() {
    if succeeds and S.is_integer and axis.name == name {
      result.is_exactly(self, dense.term(1, basis.axis(index)))
    }
  }

  @unit(@find_axis(name))
}

// Takes one coordinate for each axis, in the order that they were declared.
pub fn Algebra.vector(self, coordinates: [S]) -> Multivector<S> {
  require coordinates.size == @dimension()

  claim if S.is_integer {
    every index, coefficient in coordinates {
      result.exact().at(basis.axis(index)) == coefficient.as_int()
    }
  }

  claim every term in result.terms { basis.is_axis(term.blade) }

  var found = List<Term<S>>()
  for index, coefficient in coordinates {
    invariant terms.is_ordered(found), terms.is_within(found, @whole())
    invariant every term in found { basis.is_axis(term.blade) and term.blade < 1 << index }
    invariant if S.is_integer {
      every at, given in coordinates {
        terms.total_at(found, basis.axis(at)) == if at < index { given.as_int() } else { 0 }
      }
    }

    if coefficient != S.zero() { found.push(Term { blade: basis.axis(index), coefficient }) }
  }

  @of(found)
}

// Returns a multiple of the product of some different axes, as in `term(3, ["x", "y"])`.
pub fn Algebra.term(self, coefficient: S, names: [Str]) -> Multivector<S>
    fails AxisError | S.Failure {
  claim if succeeds and S.is_integer {
    @blade_of(names) returns (blade, is_swapped)
      and result.is_exactly(
        self,
        dense.term((if is_swapped { -1 } else { 1 }) * coefficient.as_int(), blade),
      )
  }

  (blade, is_swapped) = @blade_of(names)
  @of(terms.single(blade, coefficient.negated_if(is_swapped)))
}

// Returns the product of all the axes, which is the unit volume of the whole space.
pub fn Algebra.pseudoscalar(self) -> Multivector<S> { @unit(@whole()) }

fn Algebra.of(self, take sum: List<Term<S>>) -> Multivector<S> {
  proved require terms.is_ordered(sum), terms.is_within(sum, @whole())

  Multivector { algebra: self, terms: sum }
}

fn Algebra.unit(self, blade: Blade) -> Multivector<S> {
  proved require basis.is_within(blade, @whole())

  @of(terms.single(blade, S.one()))
}

fn Algebra.whole(self) -> Blade { basis.first_axes(@dimension()) }

fn Algebra.find_axis(self, name: Str) -> Blade fails AxisError {
  claim if succeeds { basis.is_within(result, @whole()) }
  claim succeeds == any axis in @axes() { axis.name == name }
  claim if succeeds {
    every index, axis in @axes() {
      if axis.name == name { result == basis.axis(index) }
    }
  }

  index = @declared.find_where(axis => axis.name == name) else fail :unknown_axis(name)
  basis.axis(index)
}

// Also returns whether it takes an odd number of swaps to put the names in their declared order.
fn Algebra.blade_of(self, names: [Str]) -> (Blade, Bool) fails AxisError {
  claim if succeeds { basis.is_within(result.0, @whole()) }

  var blade: Blade = 0, is_swapped = false
  for name in names {
    axis = @find_axis(name)
    if blade & axis != 0 { fail :repeated_axis(name) }
    if basis.outer_sign(blade, axis) < 0 { is_swapped = not is_swapped }
    blade |= axis
  }

  (blade, is_swapped)
}

fn Algebra.names_in(self, blade: Blade) -> List<Text> {
  basis.axes_in(blade).map(axis => copy @declared[axis.trailing_zeros()].name)
}
