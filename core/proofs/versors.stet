// A versor moves a value by standing on both sides of it. These show that the two tests which
// `Versor.new` makes are enough for that to keep every grade, length and angle.

part of dense

pub spec fn Dense.around(self, metric: Metric, x: Dense) -> Dense {
  @times(metric, x).times(metric, @reversed())
}

pub spec fn Dense.squared_norm(self, metric: Metric) -> Int { @times(metric, @reversed()).at(0) }

pub spec fn Dense.has_grade(self, grade: Int) -> Bool {
  every blade: Blade { @at(blade) == 0 or basis.grade(blade) == grade }
}

pub spec fn Dense.is_undone_by_reversal(self, metric: Metric) -> Bool {
  @squared_norm(metric) != 0 and @times(metric, @reversed()).has_grade(0)
}

pub spec fn Dense.keeps_grade_of(self, metric: Metric, blade: Blade) -> Bool {
  @around(metric, term(1, blade)).has_grade(basis.grade(blade))
}

pub spec fn Dense.is_versor(self, metric: Metric, whole: Blade) -> Bool {
  @is_within(whole) and @is_undone_by_reversal(metric) and every blade: Blade {
    if basis.is_within(blade, whole) { @keeps_grade_of(metric, blade) }
  }
}

pub proof fn axes_tell_a_versor(metric: Metric, whole: Blade, v: Dense) {
  require v.is_within(whole), v.is_undone_by_reversal(metric), v.keeps_vectors(metric, whole)

  claim v.is_versor(metric, whole)

  prove every blade: Blade {
    if basis.is_within(blade, whole) { v.keeps_grade_of(metric, blade) }
  } by {
    blades_follow_their_axes(metric, whole, v, blade)
  }
}

pub spec fn Dense.keeps_vectors(self, metric: Metric, whole: Blade) -> Bool {
  every axis: Blade {
    if basis.is_axis(axis) and basis.is_within(axis, whole) {
      @around(metric, term(1, axis)).has_grade(1)
    }
  }
}

// A blade of grade k is an axis times a smaller blade, so its image has grades k and k - 2 at most.
// Reversal gives those opposite signs, and gives the image the sign of the blade.
proof fn blades_follow_their_axes(metric: Metric, whole: Blade, v: Dense, blade: Blade) {
  require v.is_undone_by_reversal(metric),
    v.keeps_vectors(metric, whole),
    basis.is_within(blade, whole)
  decreases blade

  claim v.keeps_grade_of(metric, blade)

  if blade == 0 {
    scalars_stay(metric, v, 1)
    return
  }

  rest = blade & (blade - 1)
  axis = blade ^ rest
  basis.first_axis_comes_off(metric, blade, whole)
  blades_follow_their_axes(metric, whole, v, rest)
  (vector, smaller) = (v.around(metric, term(1, axis)), v.around(metric, term(1, rest)))
  image = v.around(metric, term(1, blade))
  prove vector.times(metric, smaller) == image.scaled(v.squared_norm(metric)) by {
    terms_multiply(metric, axis, rest)
    images_multiply(metric, v, term(1, axis), term(1, rest))
  }

  vectors_change_grades_by_one(metric, vector, smaller, basis.grade(rest))
  prove image.reversed() == image.scaled(basis.reversal_sign(blade)) by {
    prove term(1, blade).reversed().matches(term(1, blade).scaled(basis.reversal_sign(blade)))
    images_reverse(metric, v, term(1, blade))
    images_scale(metric, v, basis.reversal_sign(blade), term(1, blade))
  }

  prove every at: Blade { image.at(at) == 0 or basis.grade(at) == basis.grade(blade) } by {
    prove image.reversed().at(at) == basis.reversal_sign(blade) * image.at(at)
    prove image.at(at) == 0 or vector.times(metric, smaller).at(at) != 0
  }
}

proof fn vectors_change_grades_by_one(metric: Metric, vector: Dense, x: Dense, grade: Int) {
  require vector.has_grade(1), x.has_grade(grade)

  claim every blade: Blade {
    vector.times(metric, x).at(blade) == 0 or (basis.grade(blade) - grade).abs() == 1
  }

  prove every blade: Blade {
    if (basis.grade(blade) - grade).abs() != 1 {
      vector.product_at(:geometric, metric, x, blade) == 0
    }
  } by {
    prove every a: Blade { vector.at(a) == 0 or x.at(a ^ blade) == 0 } by {
      basis.an_axis_changes_a_grade_by_one(a, blade)
    }
  }
}

proof fn reverses_undo(metric: Metric, v: Dense) {
  require v.is_undone_by_reversal(metric)

  spec norm = v.squared_norm(metric)

  claim v.times(metric, v.reversed()) == scalar(norm), v.reversed().times(metric, v) == scalar(norm)

  prove every blade: Blade { (basis.grade(blade) == 0) == (blade == 0) }
  prove v.times(metric, v.reversed()).matches(scalar(norm))
  inverses_have_two_sides(metric, v, v.reversed(), norm)
}

proof fn scalars_stay(metric: Metric, v: Dense, amount: Int) {
  require v.is_undone_by_reversal(metric)

  claim v.around(metric, scalar(amount)).matches(scalar(amount * v.squared_norm(metric)))

  reverses_undo(metric, v)
  scalars_scale(metric, amount, v)
  multiples_come_out(metric, amount, v, v.reversed())
}

proof fn images_scale(metric: Metric, v: Dense, factor: Int, x: Dense) {
  claim v.around(metric, x.scaled(factor)) == v.around(metric, x).scaled(factor)

  multiples_come_out(metric, factor, v, x)
  multiples_come_out(metric, factor, v.times(metric, x), v.reversed())
}

proof fn images_reverse(metric: Metric, v: Dense, x: Dense) {
  claim v.around(metric, x).reversed() == v.around(metric, x.reversed())

  products_reverse(metric, v.times(metric, x), v.reversed())
  products_reverse(metric, v, x)
  prove v.reversed().reversed().matches(v)
  products_associate(metric, v, x.reversed(), v.reversed())
}

proof fn images_multiply(metric: Metric, v: Dense, x: Dense, y: Dense) {
  require v.is_undone_by_reversal(metric)

  spec norm = v.squared_norm(metric)

  claim v.around(metric, x).times(metric, v.around(metric, y))
    == v.around(metric, x.times(metric, y)).scaled(norm)

  (vx, back) = (v.times(metric, x), v.reversed())
  prove back.times(metric, v.times(metric, y)) == y.scaled(norm) by {
    reverses_undo(metric, v)
    products_associate(metric, back, v, y)
    scalars_scale(metric, norm, y)
  }

  prove v.around(metric, x).times(metric, v.times(metric, y))
      == v.times(metric, x.times(metric, y)).scaled(norm) by {
    products_associate(metric, vx, back, v.times(metric, y))
    multiples_come_out(metric, norm, vx, y)
    products_associate(metric, v, x, y)
  }

  products_associate(metric, v.around(metric, x), v.times(metric, y), back)
  multiples_come_out(metric, norm, v.times(metric, x.times(metric, y)), back)
}

// A value's image is the sum of the images of its terms.
proof fn images_add_up(metric: Metric, v: Dense, x: Dense, blade: Blade) {
  claim v.around(metric, x).at(blade)
    == blades().sum(a => x.at(a) * v.around(metric, term(1, a)).at(blade))

  vx = v.times(metric, x)
  prove every b: Blade {
    vx.at(b) == blades().sum(a => x.at(a) * v.times(metric, term(1, a)).at(b))
  } by {
    products_add_up(metric, v, x, b)
  }

  prove every a: Blade {
    v.around(metric, term(1, a)).at(blade) == blades().sum(
      b => v.times(metric, term(1, a)).at(b) * v.reversed().weight(:geometric, metric, b, blade)
    )
  }

  sums_regroup(
    a => x.at(a),
    (a, b) => v.times(metric, term(1, a)).at(b),
    b => v.reversed().weight(:geometric, metric, b, blade),
    b => vx.at(b),
    a => v.around(metric, term(1, a)).at(blade),
  )
}

proof fn versors_keep_grades(metric: Metric, whole: Blade, v: Dense, x: Dense, grade: Int) {
  require v.is_versor(metric, whole), x.is_within(whole)

  claim v.around(metric, x.grade(grade)).matches(v.around(metric, x).grade(grade))

  prove every blade: Blade {
    v.around(metric, x.grade(grade)).at(blade) == v.around(metric, x).grade(grade).at(blade)
  } by {
    // Both images are sums over the terms of x, and only those of this grade reach the blade.
    images_add_up(metric, v, x, blade)
    images_add_up(metric, v, x.grade(grade), blade)
    sum_scaled(
      blades(),
      if basis.grade(blade) == grade { 1 } else { 0 },
      a => x.at(a) * v.around(metric, term(1, a)).at(blade),
      a => x.grade(grade).at(a) * v.around(metric, term(1, a)).at(blade),
    )
  }
}

pub proof fn versors_bring_no_grade(metric: Metric, whole: Blade, v: Dense, x: Dense, grade: Int) {
  require v.is_versor(metric, whole), x.is_within(whole)
  require every blade: Blade { basis.grade(blade) != grade or x.at(blade) == 0 }

  claim every blade: Blade {
    basis.grade(blade) != grade or v.around(metric, x).at(blade) == 0
  }

  prove x.grade(grade).matches(scalar(0))

  scalars_stay(metric, v, 0)
  versors_keep_grades(metric, whole, v, x, grade)
}

proof fn versors_keep_scalar_products(metric: Metric, whole: Blade, v: Dense, x: Dense, y: Dense) {
  require v.is_versor(metric, whole), x.is_within(whole), y.is_within(whole)

  spec norm = v.squared_norm(metric)

  claim v.around(metric, x).times(metric, v.around(metric, y)).at(0)
    == norm * norm * x.times(metric, y).at(0)

  xy = x.times(metric, y)
  images_multiply(metric, v, x, y)
  products_stay_within(metric, whole, x, y)
  versors_keep_grades(metric, whole, v, xy, 0)
  prove xy.grade(0).matches(scalar(xy.at(0)))
  scalars_stay(metric, v, xy.at(0))
}

proof fn images_chain(metric: Metric, w: Dense, v: Dense, x: Dense) {
  claim w.times(metric, v).around(metric, x) == w.around(metric, v.around(metric, x))

  products_reverse(metric, w, v)
  products_associate(metric, w, v, x)
  products_associate(metric, w.times(metric, v.times(metric, x)), v.reversed(), w.reversed())
  products_associate(metric, w, v.times(metric, x), v.reversed())
}

proof fn reverses_move_back(metric: Metric, v: Dense, x: Dense) {
  require v.is_undone_by_reversal(metric)

  spec norm = v.squared_norm(metric)

  claim v.reversed().around(metric, v.around(metric, x)).matches(x.scaled(norm * norm))

  reverses_undo(metric, v)
  images_chain(metric, v.reversed(), v, x)
  prove scalar(norm).reversed().matches(scalar(norm))
  scalars_scale(metric, norm, x)
  scalars_scale(metric, norm, x.scaled(norm))
}

proof fn only_zero_goes_to_zero(metric: Metric, v: Dense, x: Dense) {
  require v.is_undone_by_reversal(metric)

  claim v.around(metric, x).matches(scalar(0)) == x.matches(scalar(0))

  scalars_stay(metric, v, 0)
  if v.around(metric, x).matches(scalar(0)) {
    reverses_move_back(metric, v, x)
    images_scale(metric, v.reversed(), 0, scalar(0))
    prove scalar(0).scaled(0).matches(scalar(0))
    prove every blade: Blade {
      x.scaled(v.squared_norm(metric) * v.squared_norm(metric)).at(blade) == 0
    }
  }
}

pub proof fn versors_multiply(metric: Metric, whole: Blade, w: Dense, v: Dense) {
  require w.is_versor(metric, whole), v.is_versor(metric, whole)

  claim w.times(metric, v).is_versor(metric, whole)

  wv = w.times(metric, v)
  products_stay_within(metric, whole, w, v)
  prove wv.times(metric, wv.reversed())
      == scalar(v.squared_norm(metric) * w.squared_norm(metric)) by {
    images_chain(metric, w, v, scalar(1))
    scalars_stay(metric, v, 1)
    scalars_stay(metric, w, v.squared_norm(metric))
    scalars_scale(metric, 1, wv)
    prove wv.scaled(1).matches(wv)
  }

  prove every blade: Blade {
    if basis.is_within(blade, whole) { wv.keeps_grade_of(metric, blade) }
  } by {
    // The product moves the blade by v and then by w, and each keeps its grade.
    image = v.around(metric, term(1, blade))
    images_chain(metric, w, v, term(1, blade))
    images_stay_within(metric, whole, v, term(1, blade))
    prove image.grade(basis.grade(blade)).matches(image)
    versors_keep_grades(metric, whole, w, image, basis.grade(blade))
  }
}

proof fn images_stay_within(metric: Metric, whole: Blade, v: Dense, x: Dense) {
  require v.is_within(whole), x.is_within(whole)

  claim v.around(metric, x).is_within(whole)

  products_stay_within(metric, whole, v.times(metric, x), v.reversed())
}

pub proof fn versors_reduce(metric: Metric, whole: Blade, multiple: Dense, v: Dense) {
  require multiple.is_versor(metric, whole), multiple.is_multiple_of(v)

  claim v.is_versor(metric, whole)

  prove every factor: Factor {
    if v.scaled(factor.value) == multiple { v.is_versor(metric, whole) }
  } by {
    versors_divide(metric, whole, factor.value, v)
  }
}

proof fn versors_divide(metric: Metric, whole: Blade, factor: Int, v: Dense) {
  require v.scaled(factor).is_versor(metric, whole)

  claim v.is_versor(metric, whole)

  multiple = v.scaled(factor)
  prove multiple.reversed().matches(v.reversed().scaled(factor))
  both_multiples_come_out(metric, factor, v, v.reversed())
  prove factor != 0 and v.is_undone_by_reversal(metric)
  prove every blade: Blade {
    if basis.is_within(blade, whole) { v.keeps_grade_of(metric, blade) }
  } by {
    multiples_come_out(metric, factor, v, term(1, blade))
    both_multiples_come_out(metric, factor, v.times(metric, term(1, blade)), v.reversed())
    prove multiple.keeps_grade_of(metric, blade)
  }
}

// The versor takes a blade's image under the reverse back to the blade. It keeps each grade apart,
// so that image can't have had another.
pub proof fn versors_reverse(metric: Metric, whole: Blade, v: Dense) {
  require v.is_versor(metric, whole)

  spec back = v.reversed()

  claim back.is_versor(metric, whole), back.reversed() == v
  claim back.squared_norm(metric) == v.squared_norm(metric)

  prove back.reversed().matches(v)
  reverses_undo(metric, v)
  prove every blade: Blade {
    if basis.is_within(blade, whole) { back.keeps_grade_of(metric, blade) }
  } by {
    (image, grade) = (back.around(metric, term(1, blade)), basis.grade(blade))
    images_stay_within(metric, whole, back, term(1, blade))
    reverses_move_back(metric, back, term(1, blade))
    versors_keep_grades(metric, whole, v, image, grade)
    prove v.around(metric, image).grade(grade).matches(v.around(metric, image))
    reverses_move_back(metric, v, image)
    reverses_move_back(metric, v, image.grade(grade))
    multiples_cancel(v.squared_norm(metric) * v.squared_norm(metric), image, image.grade(grade))
  }
}
