// An engine as its inventor describes it, and the changes that they can make to it.
import json { Json }
import ./gearbox { Gearbox }

pub const most_cylinders = 12
pub const longest_name = 28

// A four-stroke engine's cycle is two turns of its crank.
pub const cycle_degrees = 720

// Lengths are in centimeters. Each cylinder has a header, which joins the tailpipe on its side.
pub const shortest_header = 20
pub const longest_header = 160
pub const shortest_tailpipe = 30
pub const longest_tailpipe = 300

pub type Angle = Int where 0 <= it < cycle_degrees, "An angle is from 0 to 719."
pub type HeaderLength = Int where shortest_header <= it <= longest_header
pub type TailpipeLength = Int where shortest_tailpipe <= it <= longest_tailpipe
pub type Percent = Int where 0 <= it <= 100
pub type Name = Text where it.char_count() <= longest_name

pub table Side | label: Str {
  left         | "Left"
  right        | "Right"
}

pub Side is Json

// A cylinder has just one angle, so there's no way to describe one that fires twice or never.
pub data Cylinder is Json { angle: Angle, header: HeaderLength, side: Side }
pub type Cylinders = List<Cylinder> where 1 <= it.size <= most_cylinders

pub data Engine is Json {
  name: Name,
  cylinders: Cylinders,
  left_tailpipe: TailpipeLength,
  right_tailpipe: TailpipeLength,
  muffler: Percent,
  gearbox: Gearbox,
}

pub fn Engine.tailpipe(self, side: Side) -> TailpipeLength {
  if side == :left { @left_tailpipe } else { @right_tailpipe }
}

pub fn Engine.set_tailpipe(edit self, side: Side, length: TailpipeLength) {
  if side == :left { @left_tailpipe = length } else { @right_tailpipe = length }
}

pub fn Engine.sides_in_use(self) -> List<Side> {
  Side.all.filter(side => @cylinders.any(cylinder => cylinder.side == side))
}

pub fn Engine.angles(self) -> List<Angle> { @cylinders.map(cylinder => cylinder.angle) }

// The cylinders' positions in the list, from the first to fire to the last. Those that share an
// angle have no order, and are listed by number.
pub fn Engine.firing_order(self) -> List<Int> {
  List.filled_by(@cylinders.size, at => Int(at)).sorted_by(at => @cylinders[at].angle)
}

// The cylinders that fire at one angle, with the degrees that pass before the next beat.
pub data Beat { cylinders: List<Int>, angle: Angle, gap: Int }

pub fn Beat.is_shared(self) -> Bool { @cylinders.size > 1 }

// Its cylinders' numbers, as in "1+2".
pub fn Beat.label(self) -> Text { @cylinders.map(at => "{at + 1}").join("+") }

// The rhythm of the whole engine, or of one side's tailpipe. The last gap runs into the next cycle.
pub fn Engine.beats(self, side: Side? = none) -> List<Beat> {
  order = @firing_order().filter(at => side is none or side == @cylinders[at].side)
  groups = order.chunks_by(at => @cylinders[at].angle)
  angles = groups.map(group => @cylinders[group[0]].angle)
  List.filled_by(groups.size, place => {
    next = if place + 1 < angles.size { Int(angles[place + 1]) } else { angles[0] + cycle_degrees }
    Beat { cylinders: groups[place].list(), angle: angles[place], gap: next - angles[place] }
  })
}

// Seven cylinders can't share 720 whole degrees equally, so gaps may be rounded either way.
pub fn Engine.is_even(self) -> Bool {
  count = @cylinders.size
  @beats().all(beat => (beat.gap * count - cycle_degrees).abs() < count)
}

// Keeps the firing order.
pub fn Engine.space_evenly(edit self) {
  for place, at in @firing_order() {
    @cylinders[at].angle = place * cycle_degrees / @cylinders.size
  }
}

// Keeps the rhythm, and deals its angles out to the cylinders in a new order.
pub fn Engine.set_firing_order(edit self, order: [Int]) {
  require order.size == @cylinders.size

  for place, angle in @angles().sorted() { @cylinders[order[place]].angle = angle }
}

// An even engine stays even. In any other, the new cylinder fires in the longest silence.
pub fn Engine.add_cylinder(edit self) {
  if @cylinders.size == most_cylinders { return }
  was_even = @is_even()
  widest = @beats().max_by(beat => beat.gap) else panic("An engine has a cylinder.")

  // Copying the last but one carries on a V's pattern of left and right.
  model = @cylinders[max(@cylinders.size - 2, 0)]
  @cylinders.push(Cylinder { ..model, angle: (widest.angle + widest.gap / 2) % cycle_degrees })
  if was_even { @space_evenly() }
}

// An even engine stays even. In any other, the cylinders that are left keep their angles.
pub fn Engine.remove_cylinder(edit self) {
  if @cylinders.size == 1 { return }
  was_even = @is_even()
  @cylinders.truncate(@cylinders.size - 1)
  if was_even { @space_evenly() }
}

// Cuts every header to their average length.
pub fn Engine.match_headers(edit self) {
  average = @cylinders.sum(cylinder => Int(cylinder.header)) / @cylinders.size
  for edit cylinder in @cylinders { cylinder.header = average }
}
