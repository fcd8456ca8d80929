// The speed and the gear of a run that begins on the move, and what the engine makes of them.
import ../cruise { Cruise }
import ../gearbox { Gearbox, most_gears }
import ../plan { GearNumber, Plan, Speed, highest_speed, lowest_speed }
import ../planner
import ../words
import ../workshop
import ./fields { Track }

pub view Cruising() {
  fn set_speed(speed: Speed) { planner.change(it => it.speed = speed) }

  fn set_gear(gear: GearNumber?) { planner.change(it => it.gear = gear) }

  <div class="cruising">
    // A finger can't find each of the slider's notches, so the speed can be typed too.
    <div class="speed">
      <label for="speed">"Speed"</label>
      <Track
        class="speed-slider"
        aria-label="Speed slider"
        aria-valuetext="{planner.plan.speed} km/h"
        min={lowest_speed}
        max={highest_speed}
        amount={planner.plan.speed}
        on.slide={set_speed(value)}
      />
      <input
        type="number"
        id="speed"
        min={lowest_speed}
        max={highest_speed}
        value={planner.plan.speed}
        on.change={set_speed(value)}
      />
      "km/h"
    </div>
    <div>
      <label for="gear">"Gear"</label>
      <select id="gear" value={planner.plan.gear} on.change={set_gear(value)}>
        <option value="">"Auto"</option>
        for number in 1..=most_gears { <option value="{number}">"{number}"</option> }
      </select>
    </div>
    <p class="instead" role="status">{explanation(workshop.engine.gearbox, planner.plan)}</p>
  </div>
}

// What's used in place of the speed or the gear that was asked for, and why. It's empty if both are
// used.
fn explanation(gearbox: Gearbox, asked: Plan) -> Text {
  used = Cruise(gearbox, asked.speed, asked.gear)
  var sentences = List<Text>()
  if used.is_slower_than(asked.speed) {
    limit = most(used, asked.speed)
    sentences.push("The gears allow no more than {limit} km/h, so that's its speed.")
  }

  if asked.gear is some(number) and number != used.gear + 1 {
    why = if number > gearbox.ratios.size {
      "This engine has no gear {number}"
    } else {
      "Gear {number} can't keep the engine under its shift speed"
    }

    sentences.push("{why}, so it's in gear {used.gear + 1}.")
  }

  sentences.join(" ")
}

// Rounding mustn't turn the limit into the very speed that was too much.
fn most(used: Cruise, asked: Speed) -> Text {
  rounded = words.speed(used.meters_a_second())
  tenths = used.whole_tenths()
  if rounded != "{asked}" { rounded } else { "{tenths / 10}.{tenths % 10}" }
}
