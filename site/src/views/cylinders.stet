// How many cylinders there are, when each one fires, and which side it's on.
import extra/sortable { Sortable }
import ../engine { Angle, Cylinder, Side, most_cylinders }
import ../workshop
import ./dial { Dial }
import ./fields { Counter }

pub view Cylinders() {
  <div class="editor">
    <div>
      <Dial/>
      <p class="hint">
        "Drag a cylinder round the dial. Even gaps make a clean note, and uneven ones make it throb."
      </p>
    </div>
    <div>
      <Counter
        noun="cylinder"
        count={workshop.engine.cylinders.size}
        most={most_cylinders}
        on.add={workshop.change(it => it.add_cylinder())}
        on.remove={workshop.change(it => it.remove_cylinder())}
      />
      <h3>"Angle from 0° to 719°, and side"</h3>
      <div class="cylinders">
        for at, cylinder in workshop.engine.cylinders key at {
          <Timing at={at} cylinder={cylinder}/>
        }
      </div>
      <button
        disabled={workshop.engine.is_even()}
        on.click={workshop.change(it => it.space_evenly())}
      >
        "Space evenly"
      </button>
      if workshop.engine.cylinders.size > 1 { <FiringOrder/> }
    </div>
  </div>
}

view Timing(at: Size, cylinder: Cylinder) {
  fn set_angle(angle: Angle) {
    workshop.adjust("angle {at}", it => it.cylinders[at].angle = angle)
  }

  fn switch_side() {
    other: Side = if cylinder.side == :left { :right } else { :left }
    workshop.change(it => it.cylinders[at].side = other)
  }

  <div class="timing side-{cylinder.side.name}">
    <span class="cylinder-number">"{at + 1}"</span>
    <input
      type="number"
      aria-label="Angle of cylinder {at + 1}"
      min="0"
      max="719"
      value={cylinder.angle}
      on.change={set_angle(value)}
    />
    <button
      class="small"
      aria-label="{cylinder.side.label}: switch side of cylinder {at + 1}"
      on.click={switch_side()}
    >
      {cylinder.side.label}
    </button>
  </div>
}

view FiringOrder() {
  live ties = workshop.engine.beats().filter(beat => beat.is_shared()).map(beat => beat.label())

  fn reorder(move: sortable.Move<Int>) {
    var order = workshop.engine.firing_order()
    move.apply(edit order, at => at)
    workshop.change(it => it.set_firing_order(order))
  }

  <h3>"Firing order, to drag about"</h3>
  <Sortable
    class="order"
    label="Firing order"
    flow={:across}
    items={workshop.engine.firing_order()}
    id={at => at}
    name={at => "cylinder {at + 1}"}
    on.move={reorder(value)}
  >
    view row(at) {
      if workshop.engine.cylinders.get(at) is some(cylinder) {
        <span class="cylinder-number side-{cylinder.side.name}">"{at + 1}"</span>
      }
    }
  </Sortable>
  <div class="hint room-for-ties">
    if not @ties.is_empty() {
      <p class="hint ties">
        "Cylinders that share an angle ({@ties.join(", ")}) fire together and have no order, so "
        "they're listed by number."
      </p>
    }
  </div>
}
