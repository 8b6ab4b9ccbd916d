// Moving steadily from one motion to another.

part of multivector

// Returns the motion that acts as this one when t is 0, and as `other` when it's 1. It goes the
// shortest way, at a steady rate, and carries on beyond both. Whatever t is, it fails if the motion
// from one to the other has no logarithm.
pub fn Versor.blend(self, other: Versor<S>, t: S) -> Versor<S>
    fails MotionError | VersorError | NotWhole | S.Failure {
  claim if succeeds and S.is_integer and not S.is_float and @is_sound() { result.is_sound() }
  claim if succeeds {
    @inverse().then(other) returns motion and motion.logarithm() returns _
  }

  between = @inverse().then(other)
  velocity = between.logarithm()
  if not @value.algebra.scalar(t).is_finite() { fail :not_finite }
  step = Versor.from_exponential(velocity.scaled(t)).as_share_of(between, t)

  // `then` calls some overflows not invertible, and lets others through.
  if not step.value.times(@value).is_finite() { fail :not_finite }
  blend = @then(step)
  if not blend.value.is_finite() { fail :not_finite }
  blend
}

// Any multiple of the exponential will do, so with integers it needn't be whole.
fn Versor.from_exponential(area: Multivector<S>) -> Versor<S>
    fails MotionError | VersorError | NotWhole | S.Failure {
  claim if succeeds and S.is_integer and not S.is_float { result.is_sound() }

  if S.is_float {
    return Versor.from_reduced(area.exponential().reduced_as_versor())
  }

  Versor.new(area.exact_exponential().0)
}
