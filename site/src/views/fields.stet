// Controls that several parts of the page share.

// `shown` is the amount with its unit.
pub view Slider(
  label: Str,
  amount: Int,
  shown: Str,
  low: Int,
  high: Int,
  step: Int = 1,
  on.slide: Int,
) {
  <label class="slider">
    <span>{label}</span>
    <input
      type="range"
      aria-label={label}
      aria-valuetext={shown}
      min={low}
      max={high}
      step={step}
      value={amount}
      on.input={on.slide(value)}
    />
    <b>{shown}</b>
  </label>
}
