// The trip as it happens.
import ../plan { farthest_listener, nearest_listener }
import ../planner
import ../player
import ../words
import ../workshop
import ./fields { Slider }
import ./overhead { Overhead }
import ./roadside { Roadside }

pub view Stage() {
  <section class="stage" aria-label="The road">
    <div class="scene">
      <Roadside
        engine={workshop.engine}
        car={player.car}
        time={player.time + player.seconds_revved}
        listener_along={planner.trip.listener.along}
        has_start_line={planner.plan.run == :flat_out}
      />
      <Dashboard/>
    </div>
    <Listener/>
  </section>
}

view Dashboard() {
  <dl class="readings dashboard">
    <div>
      <dt>"Engine"</dt>
      <dd class="revs">
        "{player.car.rpm.with_commas()} rpm"
        <span style.width="{player.car.rpm * 100 / workshop.engine.gearbox.shift_rpm}%"></span>
      </dd>
    </div>
    <div>
      <dt>"Gear"</dt><dd>"{player.car.gear + 1} of {workshop.engine.gearbox.ratios.size}"</dd>
    </div>
    <div><dt>"Speed"</dt><dd>{words.kilometers_per_hour(player.car.speed)}</dd></div>
  </dl>
}

view Listener() {
  live heard = player.shown_trip.heard(player.time)

  <div class="listener">
    <dl class="readings hearing">
      <div><dt>"You hear it"</dt><dd>"{@heard.delay.to_fixed(2)} s late"</dd></div>
      <div><dt>"Shifted by"</dt><dd>"{words.signed(@heard.semitones())} semitones"</dd></div>
    </dl>
    <Overhead trip={player.shown_trip} time={player.time}/>
    <p class="key"><span>"● where it is "</span><span>"○ where you hear it"</span></p>
    <div class="setback">
      <Slider
        label="From the road"
        amount={planner.plan.setback}
        shown="{planner.plan.setback} m"
        low={nearest_listener}
        high={farthest_listener}
        on.slide={planner.change(it => it.setback = value)}
      />
    </div>
  </div>
}
