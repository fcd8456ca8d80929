// The buttons that make a sound. They stay in sight while someone works on the engine.
import icons { Icon }
import ../player

pub view Controls() {
  <div class="controls">
    <button class="primary" on.click={player.toggle(:driving)}>
      if player.mode == :driving {
        <Icon name={icons.pause}/>"Pause"
      } else {
        <Icon name={icons.play}/>"Drive past"
      }
    </button>
  </div>
}
