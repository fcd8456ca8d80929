// The engines that someone can start from.
import icons { Icon }
import ../classics { Classic, dream_up }
import ../engine { Engine }
import ../garage
import ../row { Row }
import ../workshop

pub view Shelf() {
  <div class="shelf" role="group" aria-label="Engines to start from">
    for classic in Classic.all {
      <button
        class="small"
        aria-pressed={workshop.classic == classic}
        on.click={garage.choose(classic.engine())}
      >
        {classic.label}
      </button>
    }
    <button class="small" on.click={garage.choose(dream_up(Random.below(1_000_000_000)))}>
      <Icon name={icons.dices}/>"Surprise me"
    </button>
  </div>
  if not garage.kept.is_empty() { <Garage/> }
  if not garage.not_kept.is_empty() { <NotKept/> }
}

view Garage() {
  live engines = garage.kept.engines()

  <div class="shelf garage" role="group" aria-label="Your garage" tabindex="-1">
    <span class="muted">"Your garage"</span>
    for at, engine in @engines key engine {
      label = row.label(@engines, at)
      <span>
        <Stored engine={engine} label={label}/>
        <button class="small icon scrap" aria-label="Scrap {label}" on.click={garage.scrap(engine)}>
          <Icon name={icons.x}/>
        </button>
      </span>
    }
    <Unreadable stored={garage.kept}/>
  </div>
}

view NotKept() {
  live engines = garage.not_kept.engines()

  <div class="shelf not-kept" role="group" aria-label="Not kept">
    <span class="muted">"Not kept"</span>
    for at, engine in @engines key engine {
      <span><Stored engine={engine} label={row.label(@engines, at)}/></span>
    }
    <Unreadable stored={garage.not_kept}/>
  </div>
}

view Stored(engine: Engine, label: Str) {
  <button class="small" aria-pressed={workshop.engine == engine} on.click={garage.choose(engine)}>
    {label}
  </button>
}

view Unreadable(stored: Row) {
  live count = stored.unreadable_count()

  if stored.is_illegible {
    <p class="warning">"What's saved here couldn't be read."</p>
  } else if @count > 0 {
    <p class="warning">"{@count.with_noun("engine", "engines")} couldn't be read."</p>
  }
}
