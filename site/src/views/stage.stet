// The trip as it happens.
import ../drive
import ../live_engine
import ../plan { farthest_listener, nearest_listener }
import ../planner
import ../words
import ../workshop
import ./fields { Slider }
import ./overhead { Overhead }
import ./roadside { Roadside }

// A live engine's car stands still, whatever the run.
live shown_trip = if live_engine.is_on { planner.trip.standing() } else { planner.trip }

live shown_car = if live_engine.is_on {
  live_engine.standing_car
} else {
  planner.trip.car(drive.time)
}

pub view Stage() {
  <section class="stage" aria-label="The road">
    <div class="scene">
      <Roadside
        engine={workshop.engine}
        car={@shown_car}
        time={drive.time + live_engine.seconds_revved}
        listener_along={planner.trip.listener.along}
        has_start_line={planner.plan.run == :flat_out}
      />
      <Dashboard/>
    </div>
    <Listener/>
  </section>
}

view Dashboard() {
  <dl class="readings dashboard">
    <div>
      <dt>"Engine"</dt>
      <dd class="revs">
        "{@shown_car.rpm.with_commas()} rpm"
        <span style.width="{@shown_car.rpm * 100 / workshop.engine.gearbox.shift_rpm}%"></span>
      </dd>
    </div>
    <div>
      <dt>"Gear"</dt><dd>"{@shown_car.gear + 1} of {workshop.engine.gearbox.ratios.size}"</dd>
    </div>
    <div><dt>"Speed"</dt><dd>{words.kilometers_per_hour(@shown_car.speed)}</dd></div>
  </dl>
}

view Listener() {
  live heard = @shown_trip.heard(drive.time)

  <div class="listener">
    <dl class="readings hearing">
      <div><dt>"You hear it"</dt><dd>"{@heard.delay.to_fixed(2)} s late"</dd></div>
      <div><dt>"Shifted by"</dt><dd>"{words.signed(@heard.semitones())} semitones"</dd></div>
    </dl>
    <Overhead trip={@shown_trip} time={drive.time}/>
    <p class="key"><span>"● where it is "</span><span>"○ where you hear it"</span></p>
    <div class="setback">
      <Slider
        label="From the road"
        amount={planner.plan.setback}
        shown="{planner.plan.setback} m"
        low={nearest_listener}
        high={farthest_listener}
        on.slide={planner.change(it => it.setback = value)}
      />
    </div>
  </div>
}
