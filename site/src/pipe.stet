// A length of exhaust pipe. A pulse takes time to reach its far end, and then echoes up and down.
import ./engine { longest_tailpipe }
import ./level { Pressure }

// Sound goes at about 441 m/s in exhaust at 210 °C, which is one centimeter in each sample. So a
// pipe's length is also its delay.
pub type Length = Int where 1 <= it <= longest_tailpipe

const memory = 2 * longest_tailpipe + 1

// These two add up to less than 1, so however well the firings and the echoes fall in step, a pipe
// can't build up more pressure than it could be given.
const inflow = 0.375
const reflection = 0.6

// A pipe that's in use slides to a new length. A jump would pass over a pulse that's on its way, or
// go back for one that has left.
const samples_to_slide_a_centimeter = 4

// `past` is a ring of the pressures that have set off down the pipe. `reach` is how long the pipe
// is on its way to `length`, and is none until it's first blown.
pub type Pipe {
  pub length: Length,
  reach: Length? = none,
  past: List<Pressure> = List.filled(memory, 0.0),
  now: Int = 0,
  echo: Pressure = 0.0,
}
  claim @past.size == memory and 0 <= @now < memory

pub fn Pipe.new(length: Length) -> Pipe { Pipe { length } }

// Lets one sample's time pass, with this pressure at the pipe's inlet.
pub fn Pipe.blow(edit self, inlet: Pressure) {
  // Nothing here is clipped, so this says that the pressure stays in its range by itself.
  claim never panics

  @now = (@now + 1) % memory
  var reach = @reach else @length
  if @now % samples_to_slide_a_centimeter == 0 { reach += (@length - reach).clamp(-1, 1) }
  @reach = reach

  // An open end sends a wave back upside down, and duller than it came.
  @echo = (@echo + @sent(2 * reach)) / 2.0
  @past[@now] = inflow * inlet - reflection * @echo
}

pub fn Pipe.outlet(self) -> Pressure { @sent(@reach else @length) }

fn Pipe.sent(self, samples_ago: Int) -> Pressure { @past[(@now + memory - samples_ago) % memory] }
