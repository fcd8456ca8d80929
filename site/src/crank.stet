// The crankshaft, which decides on which sample of the sound each cylinder fires.
import ./engine { Angle, cycle_degrees }
import ./gearbox { Rpm, highest_rpm }
import ./samples { sample_rate }

// A tick is how far the crank turns in one sample at 1 rpm. Counting whole ticks leaves no rounding
// by which a firing could be missed or doubled.
const ticks_per_degree = sample_rate * 60 / 360
const cycle_ticks = cycle_degrees * ticks_per_degree

fn tick_of(angle: Angle) -> Int {
  // At 1 rpm, a crank turns six degrees in a second.
  claim 6 * result == angle * sample_rate

  angle * ticks_per_degree
}

// In the latest sample, the crank swept this cycle's ticks from `from` up to `to`. `firings` counts
// the samples of this cycle at which `fires` was true of each cylinder.
pub type Crank {
  pub readonly angles: List<Angle>,
  pub readonly next_angles: List<Angle>,
  from: Int = 0,
  to: Int = 0,
  pub readonly firings: ProofOnly<List<Int>>,
}
  claim 0 <= @to < cycle_ticks + highest_rpm and @firings.size == @angles.size
  claim every at, angle in @angles {
    @firings[at] == if tick_of(angle) < @to { 1 } else { 0 }
  }
  // Each cylinder fires exactly once per cycle.
  claim if @to >= cycle_ticks {
    every count in @firings { count == 1 }
  }

pub fn Crank.new(angles: [Angle]) -> Crank {
  claim result.angles == angles and result.next_angles == angles

  Crank { angles, next_angles: angles, firings: proof_only(angles.map(_ => 0)) }
}

// New angles wait for the next cycle. An angle that was moved across the crank in the middle of one
// would fire twice, or not at all.
pub fn Crank.retime(edit self, angles: [Angle]) { @next_angles = angles }

pub fn Crank.has_ended_cycle(self) -> Bool {
  // At 1 rpm, two turns take two minutes.
  claim result == (@to >= 120 * sample_rate)

  @to >= cycle_ticks
}

// Turns for the time of one sample.
pub fn Crank.turn(edit self, rpm: Rpm) {
  spec is_new_cycle = old @has_ended_cycle()
  claim @to == old @to + rpm - (if is_new_cycle { cycle_ticks } else { 0 })
  claim @angles == if is_new_cycle { old @next_angles } else { old @angles }
  claim @next_angles == old @next_angles
  claim every at in 0..@angles.size {
    earlier = if is_new_cycle { 0 } else { (old @firings)[at] }
    @firings[at] == earlier + (if @fires(at) { 1 } else { 0 })
  }

  if @has_ended_cycle() {
    @angles = @next_angles
    @firings = proof_only(@angles.map(_ => 0))
    @from = 0
    @to -= cycle_ticks
  } else {
    @from = @to
  }

  @to += rpm
  @firings = proof_only(
    List.filled_by(
      @angles.size,
      at => @firings[at] + (if @from <= tick_of(@angles[at]) < @to { 1 } else { 0 }),
    )
  )
}

// Whether this cylinder fired in the latest sample.
pub fn Crank.fires(self, cylinder: Size) -> Bool { @from <= tick_of(@angles[cylinder]) < @to }

// How many samples ago a cylinder that `fires` really did, since that's seldom a whole number.
pub fn Crank.lateness(self, cylinder: Size, rpm: Rpm) -> F64 {
  F64(@to - tick_of(@angles[cylinder])) / F64(rpm)
}
