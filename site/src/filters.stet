// Two small building blocks of sound.
import math { tau }
import ./samples { sample_rate }

// Lets low notes through, and dulls those above its cutoff.
pub type LowPass { share: F64, value: F64 = 0.0 }

pub fn LowPass.new(cutoff_hertz: F64) -> LowPass { LowPass { share: share_for(cutoff_hertz) } }

pub fn LowPass.tune(edit self, cutoff_hertz: F64) { @share = share_for(cutoff_hertz) }

pub fn LowPass.pass(edit self, sample: F64) -> F64 {
  @value += (sample - @value) * @share
  @value
}

fn share_for(cutoff_hertz: F64) -> F64 { 1.0 - (-tau * cutoff_hertz / F64(sample_rate)).exp() }

// Hiss from -1 to 1. It's the same every time, so an engine always gives the same recording. This
// is xorshift32, since a page is quicker at 32-bit numbers than at the 64 that `random` uses.
pub type Noise { state: u32 = 0x9e3779b9 }

pub fn Noise.new() -> Noise { Noise {} }

pub fn Noise.next(edit self) -> F64 {
  @state ^= @state <<% 13
  @state ^= @state >> 17
  @state ^= @state <<% 5
  F64(@state) / F64(u32.max_value()) * 2.0 - 1.0
}
