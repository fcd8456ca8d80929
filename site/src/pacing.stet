// Keeps the picture in time with the sound.

// The audio clock moves in jerks, so a picture that followed it exactly would judder. The picture
// goes by its own frames instead, within this many seconds of the sound, and eases toward it.
const slack = 0.05
const gap_kept = 0.9

// The time to show in the next frame, when the sound at the ear has got to `heard`.
pub fn next_time(shown: F64, frame_seconds: F64, heard: F64) -> F64 {
  // The picture never runs backward. It's within a twentieth of a second of the sound, or else it
  // stands still until the sound has caught up.
  claim if shown.abs() <= 1e9 and frame_seconds.abs() <= 1e9 and heard.abs() <= 1e9 {
    result >= shown and result >= heard - 0.05 and (result <= heard + 0.05 or result == shown)
  }

  gap = (shown + frame_seconds - heard).clamp(-slack, slack)
  max(heard + gap_kept * gap, shown)
}

test "the picture moves smoothly, and settles on a clock that moves only every other frame" {
  var shown = 0.04
  for frame in 1..=100 {
    next = next_time(shown, 0.02, F64(frame / 2) * 0.04)
    if frame > 50 { expect (next - shown).is_near(0.02, 0.002) }
    shown = next
  }

  expect shown.is_near(2.0, 0.01)
}
