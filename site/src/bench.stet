// The engine running where it stands, so that each change to it is heard at once.
import ./car { Car, idle_rpm }
import ./engine { Engine, Percent }
import ./filters { LowPass }
import ./gearbox { ShiftRpm, highest_rpm }
import ./level { for_speaker, limit }
import ./voice { Voice }

// This makes full throttle about as loud as the car is when it passes.
const gain = 5.0

// The car a moment later. The pedal chooses a speed from idle to the shift speed, and the engine
// climbs to it more quickly than it falls back.
pub fn spin(car: Car, pedal: Percent, shift_rpm: ShiftRpm, seconds: F64) -> Car {
  idle = idle_rpm(shift_rpm)
  gap = F64(idle + (shift_rpm - idle) * pedal / 100 - car.rpm)
  rate = if gap > 0.0 { 5.0 } else { 2.5 }
  change = (gap.abs() * min(rate * seconds, 1.0)).ceil().copysign(gap)
  Car {
    rpm: (F64(car.rpm) + change).to_int_clamped(idle, shift_rpm),
    throttle: (F64(pedal) / 100.0 + 3.0 * gap / F64(shift_rpm)).clamp(0.0, 1.0),
  }
}

// This lives on the browser's audio thread. It only hears from the page once a frame, so it smooths
// the steps in the engine's speed.
pub type Bench { voice: Voice, car: Car, smooth_rpm: LowPass = LowPass(8.0) }

pub fn Bench.new(engine: Engine, car: Car) -> Bench { Bench { voice: Voice(engine), car } }

pub fn Bench.follow(edit self, engine: Engine, car: Car) {
  // A fresh voice would begin its cycle again at every frame.
  claim Voice.new never called and Voice.rebuild.calls.size == 1
  claim before Voice.rebuild(_, rebuilt) { rebuilt == engine }

  @voice.rebuild(engine)
  @car = car
}

pub fn Bench.fill(edit self, edit block: [F32]) {
  // No setting makes the sound louder than half of full scale.
  claim every sample in block { sample.abs() <= 0.5 }

  for at in 0..block.size {
    rpm = @smooth_rpm.pass(F64(@car.rpm)).round().to_int_clamped(1, highest_rpm)
    block[at] = for_speaker(limit(gain * @voice.next(rpm, @car.throttle)))
  }
}
