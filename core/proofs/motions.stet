// What applying a versor means. It puts the versor around the target, and divides by its squared
// norm. A reflection also negates the odd grades.

part of dense

pub spec data Motion { metric: Metric, whole: Blade, value: Dense, is_reflection: Bool }

pub spec fn Motion.is_sound(self) -> Bool { @value.is_versor(@metric, @whole) }

pub spec fn Motion.squared_norm(self) -> Int { @value.squared_norm(@metric) }

// Where x goes, before that's divided by the squared norm.
pub spec fn Motion.image_of(self, x: Dense) -> Dense { @value.around(@metric, @flipped(x)) }

pub spec fn Motion.flipped(self, x: Dense) -> Dense {
  if @is_reflection { x.involuted() } else { x }
}

pub spec fn Motion.takes(self, x: Dense, moved: Dense) -> Bool {
  moved.scaled(@squared_norm()).matches(@image_of(x))
}

pub proof fn moves_keep_scalar_products(
  motion: Motion,
  x: Dense,
  y: Dense,
  moved_x: Dense,
  moved_y: Dense,
) {
  require motion.is_sound(), x.is_within(motion.whole), y.is_within(motion.whole)
  require motion.takes(x, moved_x), motion.takes(y, moved_y)

  spec metric = motion.metric

  claim moved_x.multiplied(:scalar, metric, moved_y).at(0) == x.multiplied(:scalar, metric, y).at(0)

  norm = motion.squared_norm()
  prove norm * norm * moved_x.times(metric, moved_y).at(0)
      == norm * norm * x.times(metric, y).at(0) by {
    versors_keep_scalar_products(
      metric,
      motion.whole,
      motion.value,
      motion.flipped(x),
      motion.flipped(y),
    )
    involutions_keep_scalar_products(metric, x, y)
    both_multiples_come_out(metric, norm, moved_x, moved_y)
  }

  // Each scalar product is the scalar part of a geometric one.
  scalar_products_are_parts(metric, x, y)
  scalar_products_are_parts(metric, moved_x, moved_y)
}

pub proof fn moves_keep_grades(
  motion: Motion,
  x: Dense,
  grade: Int,
  moved: Dense,
  moved_part: Dense,
) {
  require motion.is_sound(), x.is_within(motion.whole)
  require motion.takes(x, moved), motion.takes(x.grade(grade), moved_part)

  claim moved_part == moved.grade(grade)
  claim (moved_part == scalar(0)) == (x.grade(grade) == scalar(0))

  (norm, part) = (motion.squared_norm(), x.grade(grade))
  prove moved_part == moved.grade(grade) by {
    prove motion.flipped(part).matches(motion.flipped(x).grade(grade))
    versors_keep_grades(motion.metric, motion.whole, motion.value, motion.flipped(x), grade)
    prove moved.scaled(norm).grade(grade).matches(moved.grade(grade).scaled(norm))
    multiples_cancel(norm, moved_part, moved.grade(grade))
  }

  only_zero_goes_to_zero(motion.metric, motion.value, motion.flipped(part))
  multiples_cancel(norm, moved_part, scalar(0))
  prove motion.flipped(part).matches(scalar(0)) == part.matches(scalar(0))
}
