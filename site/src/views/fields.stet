// Controls that several parts of the page share.
import browser
import icons { Icon }

// A finger that came down on a slider, and that the browser hasn't taken for a scroll.
data Finger { x: F64, y: F64, is_sideways: Bool = false, asks_for: Int? = none }

// Every slider on the page is one of these. The browser's own jumps to a finger as it lands, even
// one that's about to scroll. So what a finger asks for is held back until it goes sideways, or is
// lifted.
pub view Track(amount: Int, on.slide: Int, ...input) {
  var is_holding_back = false
  var finger: Finger? = none

  fn land(handle: EventHandle) {
    @is_holding_back = true

    // A touch that can't be canceled has landed on a moving page, to stop it.
    if browser.event_of(handle)?.cancelable == false { @finger = none }
  }

  fn follow(event: PointerEvent) {
    if edit @finger is some(it) {
      it.is_sideways = (event.client_x - it.x).abs() > (event.client_y - it.y).abs()
    }
  }

  fn ask_for(asked: Int) {
    if not @is_holding_back { return on.slide(asked) }
    if edit @finger is some(it) { it.asks_for = asked }
  }

  fn lift() {
    if @finger?.asks_for is some(asked) { on.slide(asked) }
    let_go()
  }

  fn let_go() {
    @is_holding_back = false
    @finger = none
  }

  // The browser sends no touchmove for a finger that only trembles, and a pointercancel as it
  // scrolls.
  <input
    type="range"
    value={amount}
    on.input={ask_for(value)}
    on.pointerdown={@finger = Finger { x: event.client_x, y: event.client_y }}
    on.touchstart={land(event.handle)}
    on.pointermove={follow(event)}
    on.touchmove={if @finger?.is_sideways == true { let_go() }}
    on.pointerup={lift()}
    on.pointercancel={@finger = none}
    on.touchend={let_go()}
    on.touchcancel={let_go()}
    ...
  />
}

// `shown` is the amount with its unit.
pub view Slider(
  label: Str,
  amount: Int,
  shown: Str,
  low: Int,
  high: Int,
  step: Int = 1,
  on.slide: Int,
) {
  <label class="slider">
    <span>{label}</span>
    <Track
      aria-label={label}
      aria-valuetext={shown}
      min={low}
      max={high}
      step={step}
      amount={amount}
      on.slide={on.slide(value)}
    />
    <b>{shown}</b>
  </label>
}

// Counts things, of which there's always at least one.
pub view Counter(noun: Str, count: Int, most: Int, on.add, on.remove) {
  <div class="counter">
    <button class="icon" aria-label="Remove a {noun}" disabled={count == 1} on.click={on.remove()}>
      <Icon name={icons.minus}/>
    </button>
    <output>{count.with_noun(noun, "{noun}s")}</output>
    <button class="icon" aria-label="Add a {noun}" disabled={count == most} on.click={on.add()}>
      <Icon name={icons.plus}/>
    </button>
  </div>
}
