// The trip as it happens.
import ../player
import ../words
import ../workshop
import ./roadside { Roadside }

pub view Stage() {
  <section class="stage" aria-label="The road">
    <div class="scene">
      <Roadside
        engine={workshop.engine}
        car={player.car}
        time={player.time}
        listener_along={player.trip.listener.along}
      />
      <Dashboard/>
    </div>
  </section>
}

view Dashboard() {
  <dl class="readings dashboard">
    <div>
      <dt>"Engine"</dt>
      <dd class="revs">
        "{player.car.rpm.with_commas()} rpm"
        <span style.width="{player.car.rpm * 100 / workshop.engine.gearbox.shift_rpm}%"></span>
      </dd>
    </div>
    <div>
      <dt>"Gear"</dt><dd>"{player.car.gear + 1} of {workshop.engine.gearbox.ratios.size}"</dd>
    </div>
    <div><dt>"Speed"</dt><dd>{words.kilometers_per_hour(player.car.speed)}</dd></div>
  </dl>
}
