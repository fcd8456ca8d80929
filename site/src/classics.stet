// Well-known kinds of engine to start from, and a way to dream one up.
import random
import ./engine {
  Angle, Cylinder, Cylinders, Engine, HeaderLength, Percent, Side, TailpipeLength, cycle_degrees,
  most_cylinders,
}
import ./gearbox { Gearbox }

pub table Classic | label: Str       | story: Str {
  single          | "Single"         | "One bang for every two turns of the crank. At idle you can count them."
  v_twin          | "V-twin"         | "Two pistons share a crankpin at 45°, so the gaps limp: 315°, then 405°."
  four            | "Inline four"    | "Four even beats, short matched pipes and a motorcycle's revs."
  boxer           | "Boxer four"     | "It fires evenly, but two headers are long, so half its pulses arrive late."
  five            | "Inline five"    | "Five headers of five lengths put a warble under an even beat."
  six             | "Straight six"   | "Two sets of three take turns, as smoothly as a sewing machine."
  cross_plane     | "Cross-plane V8" | "The whole engine fires evenly, but neither side does. That's the burble."
  flat_plane      | "Flat-plane V8"  | "Left and right take strict turns, so this V8 sings where the other burbles."
  v10             | "V10"            | "At 18,000 rpm it fires 1,500 times a second, and the beats become a scream."
  v12             | "V12"            | "A firing every 60°. One pulse hasn't faded before the next begins."
}

pub fn Classic.engine(self) -> Engine {
  match self {
    :single => Engine {
      name: "Old Thumper",
      cylinders: cylinders([0], [90], "R"),
      left_tailpipe: 110,
      right_tailpipe: 110,
      muffler: 25,
      gearbox: Gearbox([150, 100, 74, 52], 5500),
    }
    :v_twin => Engine {
      name: "Potato Potato",
      cylinders: cylinders([0, 315], [85, 55], "RR"),
      left_tailpipe: 95,
      right_tailpipe: 95,
      muffler: 25,
      gearbox: Gearbox([130, 90, 66, 46, 38], 5000),
    }
    :four => Engine {
      name: "Angry Wasp",
      cylinders: cylinders([0, 180, 540, 360], [55, 57, 57, 55], "RRRR"),
      left_tailpipe: 60,
      right_tailpipe: 60,
      muffler: 10,
      gearbox: Gearbox([220, 160, 125, 92, 80, 72], 14_000),
    }
    :boxer => Engine {
      name: "Gravel Rumbler",
      cylinders: cylinders([0, 360, 180, 540], [40, 125, 45, 130], "RRRR"),
      left_tailpipe: 220,
      right_tailpipe: 220,
      muffler: 35,
      gearbox: Gearbox([155, 105, 78, 56, 46], 6800),
    }
    :five => Engine {
      name: "Alpine Warbler",
      cylinders: cylinders([0, 144, 576, 288, 432], [100, 85, 70, 55, 40], "RRRRR"),
      left_tailpipe: 170,
      right_tailpipe: 170,
      muffler: 15,
      gearbox: Gearbox([160, 110, 82, 60, 50], 7800),
    }
    :six => Engine {
      name: "Silk Arrow",
      cylinders: cylinders([0, 480, 240, 600, 120, 360], [78, 70, 62, 62, 70, 78], "LLLRRR"),
      left_tailpipe: 190,
      right_tailpipe: 200,
      muffler: 25,
      gearbox: Gearbox([145, 100, 74, 54, 45], 7400),
    }
    :cross_plane => Engine {
      name: "Rolling Thunder",
      cylinders: cylinders(
        [0, 630, 270, 180, 450, 360, 540, 90],
        [92, 92, 84, 84, 76, 76, 68, 68],
        "LRLRLRLR",
      ),
      left_tailpipe: 210,
      right_tailpipe: 180,
      muffler: 25,
      gearbox: Gearbox([118, 80, 60, 44, 37], 6200),
    }
    :flat_plane => Engine {
      name: "Red Tenor",
      cylinders: cylinders(
        [0, 90, 540, 630, 180, 270, 360, 450],
        [62, 62, 60, 60, 60, 60, 58, 58],
        "LRLRLRLR",
      ),
      left_tailpipe: 85,
      right_tailpipe: 70,
      muffler: 10,
      gearbox: Gearbox([160, 112, 84, 60, 52, 45], 9000),
    }
    :v10 => Engine {
      name: "Sunday Banshee",
      cylinders: cylinders(
        [0, 72, 288, 360, 576, 648, 144, 216, 432, 504],
        [42, 42, 40, 40, 38, 38, 40, 40, 42, 42],
        "LRLRLRLRLR",
      ),
      left_tailpipe: 36,
      right_tailpipe: 44,
      muffler: 0,
      gearbox: Gearbox([240, 185, 150, 108, 96, 86, 78], 18_000),
    }
    :v12 => Engine {
      name: "Grand Duchess",
      cylinders: cylinders(
        [0, 60, 480, 540, 240, 300, 600, 660, 120, 180, 360, 420],
        [58, 58, 55, 55, 52, 52, 52, 52, 55, 55, 58, 58],
        "LRLRLRLRLRLR",
      ),
      left_tailpipe: 125,
      right_tailpipe: 135,
      muffler: 10,
      gearbox: Gearbox([135, 96, 72, 52, 45, 40], 8500),
    }
  }
}

// `sides` has an L or an R for each cylinder.
fn cylinders(angles: [Angle], headers: [HeaderLength], sides: Str) -> Cylinders {
  List.filled_by(angles.size, at => {
    side: Side = if sides[at] == 'L' { :left } else { :right }
    Cylinder { angle: angles[at], header: headers[at], side }
  })
}

const tempers = ["Hoarse", "Limping", "Brass", "Midnight", "Furious", "Velvet", "Rusty", "Giddy"]
const beasts = ["Heron", "Walrus", "Hornet", "Badger", "Kettle", "Comet", "Bullfrog", "Mule"]

// An engine that nobody has built.
pub fn dream_up(seed: Int) -> Engine {
  var rng = random.new(seed)
  dream_around(rng.between(50, 250), rng.between(50, 250), rng.between(0, 45))
}

// Whether this is a surprise that nobody has changed. Nothing has to be remembered to tell, so it
// works after a reload or an Undo, and in another tab.
pub fn is_dreamed_up(engine: Engine) -> Bool {
  engine == dream_around(engine.left_tailpipe, engine.right_tailpipe, engine.muffler)
}

// The exhaust is the seed for the rest of the engine.
fn dream_around(
  left_tailpipe: TailpipeLength,
  right_tailpipe: TailpipeLength,
  muffler: Percent,
) -> Engine {
  var rng = random.new(1_000_000 * left_tailpipe + 1000 * right_tailpipe + muffler)
  shift_rpm = 100 * rng.between(45, 120)
  var gearbox = Gearbox([shift_rpm / 52], shift_rpm)
  for _ in 0..rng.between(4, 6) { gearbox.add_gear() }
  Engine {
    name: "{tempers[rng.below(tempers.size)]} {beasts[rng.below(beasts.size)]}",
    cylinders: List.filled_by(rng.between(2, most_cylinders), _ => Cylinder {
      angle: 15 * rng.below(cycle_degrees / 15),
      header: rng.between(30, 140),
      side: Side.all[rng.below(2)],
    }),
    left_tailpipe,
    right_tailpipe,
    muffler,
    gearbox,
  }
}
