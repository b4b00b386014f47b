// The standard normal distribution, as far as edges that haven't worn out need it.

const sqrt_two = 1.4142135623730951
const ln_sqrt_two_pi = 0.9189385332046727

// Past this, the share of the distribution that's left is too small for a float.
const far_tail = 30.0

// The share of the distribution that lies below z.
pub fn below(z: F64) -> F64 { (-z / sqrt_two).erfc() / 2.0 }

pub fn density(z: F64) -> F64 { ln_density(z).exp() }

// The logarithm of the share that lies above z.
pub fn ln_above(z: F64) -> F64 {
  if z < far_tail { below(-z).ln() } else { ln_density(z) - (z + 1.0 / z).ln() }
}

// How fast `ln_above` falls at z.
pub fn hazard(z: F64) -> F64 {
  if z < far_tail { (ln_density(z) - ln_above(z)).exp() } else { z + 1.0 / z }
}

fn ln_density(z: F64) -> F64 { -z * z / 2.0 - ln_sqrt_two_pi }

expect below(-1.2816).is_near(0.1, 1e-4)
expect hazard(0.0).is_near(0.79788, 1e-5)
expect ln_above(29.9999).is_near(ln_above(30.0), 0.01)
expect hazard(29.9999).is_near(hazard(30.0), 0.001)
expect ln_above(1e4).is_finite()
