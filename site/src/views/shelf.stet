// The engines that someone can start from.
import icons { Icon }
import ../classics { Classic, dream_up }
import ../workshop

pub view Shelf() {
  <div class="shelf" role="group" aria-label="Engines to start from">
    for classic in Classic.all {
      <button
        class="small"
        aria-pressed={workshop.classic == classic}
        on.click={workshop.load(classic.engine())}
      >
        {classic.label}
      </button>
    }
    <button class="small" on.click={workshop.load(dream_up(Random.below(1_000_000_000)))}>
      <Icon name={icons.dices}/>"Surprise me"
    </button>
  </div>
}
