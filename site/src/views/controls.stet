// The buttons that make a sound. They stay in sight while someone works on the engine.
import icons { Icon }
import ../drive
import ../live_engine
import ../plan { Run }
import ../planner
import ../silence
import ../words
import ../workshop
import ./fields { Slider }

pub view Controls() {
  <div class="controls">
    <button class="primary" on.click={drive.toggle()}>
      if drive.is_on {
        <Icon name={icons.pause}/>"Pause"
      } else {
        <Icon name={icons.play}/>"Drive past"
      }
    </button>
    <div class="segmented runs" role="group" aria-label="The run">
      for run in Run.all {
        <button
          aria-pressed={planner.plan.run == run}
          on.click={planner.change(it => it.run = run)}
        >
          {run.label}
        </button>
      }
    </div>
    <button on.click={live_engine.toggle()}>
      <Icon name={icons.power}/>
      if live_engine.is_on { "Switch off" } else { "Run it live" }
    </button>
    if live_engine.is_on {
      <div class="pedal">
        <Slider
          label="Pedal"
          amount={live_engine.pedal}
          shown="{live_engine.pedal}%"
          low={0}
          high={100}
          on.slide={live_engine.press_pedal(value)}
        />
        <button on.click={live_engine.blip()}><Icon name={icons.zap}/>"Blip"</button>
      </div>
    } else {
      <p class="story wide-only">
        <b>"{words.title(workshop.engine.name)}. "</b>
        {workshop.classic?.story else "Headphones will carry it from your left to your right."}
      </p>
    }
    if silence.notice is some(notice) { <p class="alert warning waiting" role="alert">{notice}</p> }
  </div>
}
