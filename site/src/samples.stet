// Sound as a list of samples.

pub const sample_rate = 44_100

pub fn in_samples(seconds: F64) -> Int { (seconds * F64(sample_rate)).round().to_int_clamped() }

pub fn in_seconds(samples: Int) -> F64 { F64(samples) / F64(sample_rate) }

// The biggest value, whatever its sign.
pub fn peak(values: [F64]) -> F64 {
  var most = 0.0
  for value in values { most = max(most, value.abs()) }
  most
}

expect peak([1.0, -3.0, 2.0]) == 3.0
