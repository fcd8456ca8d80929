// How one recording gives way to another in the middle of a drive.
import math { pi }
import ./level { Level, ceiling }
import ./recording { Recording }
import ./samples { sample_rate }

pub const blend_samples = sample_rate / 2

// It's `from` until the sample `start`, and `to` from half a second after that. A blend that would
// outlast the recordings is cut short with them.
pub fn blend(from: Recording, to: Recording, start: Size) -> Recording {
  require start <= from.left.size == to.left.size
  claim joins(result.left, from.left, to.left, start)
  claim joins(result.right, from.right, to.right, start)

  end = min(start + blend_samples, to.left.size)
  left = fades(from.left[start..end], to.left[start..end])
  right = fades(from.right[start..end], to.right[start..end])

  // A sound doesn't sag when it's faded into itself, so a lift would only make it swell.
  is_same =
    from.left[start..end] == to.left[start..end] and from.right[start..end] == to.right[start..end]

  // Both ears get the same lift, or the car would seem to swerve.
  lift = if is_same { 0.0 } else { min(safe_lift(left), safe_lift(right)) }
  Recording {
    left: splice(from.left, left.map(fade => fade.level(lift)), to.left, start),
    right: splice(from.right, right.map(fade => fade.level(lift)), to.right, start),
  }
}

// Outside its half second, a blend is one recording or the other, sample for sample and in time.
spec fn joins(mix: [Level], from: [Level], to: [Level], start: Int) -> Bool {
  mix.size == to.size and every at, level in mix {
    (at >= start or level == from[at]) and (at < start + 22_050 or level == to[at])
  }
}

// One sample, faded in two ways. The plain fade sags in the middle, but can't pass the ceiling. The
// full one keeps its power, with each sound at 71% halfway, so two peaks that meet can pass it.
data Fade { plain: F64, full: F64 }

fn fades(from: [Level], to: [Level]) -> List<Fade> {
  List.filled_by(from.size, at => {
    (leaving, coming, share) = (F64(from[at]), F64(to[at]), F64(at) / F64(blend_samples))
    angle = share * pi / 2.0
    Fade {
      plain: leaving * (1.0 - share) + coming * share,
      full: leaving * angle.cos() + coming * angle.sin(),
    }
  })
}

// A lift of 0 gives the plain fade, and 1 the full one.
fn Fade.level(self, lift: F64) -> Level {
  i16((@plain + lift * (@full - @plain)).round().to_int_clamped(-ceiling, ceiling))
}

// The most lift that keeps every sample within the ceiling. Clipping the peaks would crackle.
fn safe_lift(samples: [Fade]) -> F64 {
  var lift = 1.0
  for fade in samples {
    if fade.full.abs() > F64(ceiling) {
      lift = min(lift, (F64(ceiling).copysign(fade.full) - fade.plain) / (fade.full - fade.plain))
    }
  }

  lift
}

fn splice(from: [Level], middle: [Level], to: [Level], start: Size) -> List<Level> {
  from[..start] + middle + to[start + middle.size..]
}
