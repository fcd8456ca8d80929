// Controls that several parts of the page share.
import icons { Icon }

// `shown` is the amount with its unit.
pub view Slider(
  label: Str,
  amount: Int,
  shown: Str,
  low: Int,
  high: Int,
  step: Int = 1,
  on.slide: Int,
) {
  <label class="slider">
    <span>{label}</span>
    <input
      type="range"
      aria-label={label}
      aria-valuetext={shown}
      min={low}
      max={high}
      step={step}
      value={amount}
      on.input={on.slide(value)}
    />
    <b>{shown}</b>
  </label>
}

// Counts things, of which there's always at least one.
pub view Counter(noun: Str, count: Int, most: Int, on.add, on.remove) {
  <div class="counter">
    <button class="icon" aria-label="Remove a {noun}" disabled={count == 1} on.click={on.remove()}>
      <Icon name={icons.minus}/>
    </button>
    <output>{count.with_noun(noun, "{noun}s")}</output>
    <button class="icon" aria-label="Add a {noun}" disabled={count == most} on.click={on.add()}>
      <Icon name={icons.plus}/>
    </button>
  </div>
}
