// The fixed limit on loudness. Everything that's played or saved is made of Levels.

// Half of a 16-bit sample's full scale, which is 6 dB below it.
pub const ceiling = 16_384
const full_scale = 32_768.0

pub type Level = i16 where -ceiling <= it <= ceiling

// A pressure in a pipe, as a share of the most that one can hold.
pub type Pressure = F64 where it.abs() <= 1.0

// Leaves a small value almost as it is, and squeezes a large one smoothly into range.
pub fn soften(value: F64) -> Pressure {
  claim never panics

  squeezed = value / (1.0 + value * value).sqrt()
  if squeezed.is_nan() { 0.0 } else { squeezed.clamp(-1.0, 1.0) }
}

// Takes any number at all, so the limit doesn't depend on the rest of the synthesis being right.
pub fn limit(value: F64) -> Level {
  claim never panics

  i16((soften(value) * F64(ceiling)).round().to_int_clamped(-ceiling, ceiling))
}

// A level as the browser's audio takes it, where full scale is 1.
pub fn for_speaker(level: Level) -> F32 {
  claim result.abs() <= 0.5
  claim (F64(result) * 32_768.0 - F64(level)).abs() < 0.01

  F32(F64(level) / full_scale)
}

expect limit(0.0) == 0 and limit(0.01) == 164 and limit(-0.75) == -9830
expect limit(1e9) == 16_384 and limit(-1e9) == -16_384
expect limit(F64.nan()) == 0 and limit(F64.infinity()) == 0
expect for_speaker(-8192) == -0.25
