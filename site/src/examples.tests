// Plain engines for the tests, with numbers that are easy to work with by hand.
import ./classics { Classic }
import ./engine { Angle, Cylinder, Engine, Name, Side }
import ./gearbox { Gearbox }

// Its cylinders are on the left and the right by turns.
pub fn firing_at(angles: [Angle]) -> Engine {
  Engine {
    name: "Test",
    cylinders: List.filled_by(angles.size, at => Cylinder {
      angle: angles[at],
      header: 60,
      side: Side.all[at % 2],
    }),
    left_tailpipe: 150,
    right_tailpipe: 170,
    muffler: 20,
    gearbox: Gearbox([120, 80, 60, 50], 6000),
  }
}

pub fn named(name: Name) -> Engine { Engine { ..firing_at([0]), name } }

// Its one gear holds it at 3,000 rpm and 25 m/s from well before it reaches the listener. Its
// twelve cylinders then fire 300 times a second, all into the same tailpipe.
pub fn cruiser() -> Engine {
  Engine {
    ..firing_at([0]),
    cylinders: List.filled_by(12, at => Cylinder { angle: at * 60, header: 40, side: :right }),
    right_tailpipe: 36,
    muffler: 100,
    gearbox: Gearbox([40], 3000),
  }
}

pub fn thunder() -> Engine { Classic.cross_plane.engine() }

// Rolling Thunder with a top gear of 2.0, which is good for 372 km/h.
pub fn long_legged() -> Engine {
  Engine { ..thunder(), gearbox: Gearbox([118, 80, 60, 44, 20], 6200) }
}
