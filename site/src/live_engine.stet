// The engine as it runs live, with the car standing.
import browser
import widgets/toasts
import ./bench { Bench, spin }
import ./car { Car, idle_rpm }
import ./drive
import ./engine { Percent }
import ./player
import ./speaker
import ./workshop

pub live is_on = player.mode == :revving

pub var pedal: Percent = 15
pub var standing_car = Car { rpm: 1 }
pub var seconds_revved = 0.0

// Its sound is made by a script that has to be loaded.
var node: AudioNode? = none
pub live is_loaded = @node is not none

pub fn toggle() {
  if not player.toggle(:revving) { return }
  drive.rewind()
  @standing_car = Car { rpm: idle_rpm(workshop.engine.gearbox.shift_rpm) }
}

pub fn press_pedal(percent: Percent) { @pedal = percent }

// While this runs, the pedal is on the floor.
pub action blip() {
  restart if running

  await sleep(300ms)
}

task spin_flywheel {
  run while @is_on

  var last_frame = await Window.next_frame()
  loop {
    now = await Window.next_frame()
    seconds = (now - last_frame) / 1000.0
    last_frame = now
    pressed: Percent = if blip.running { 100 } else { @pedal }
    @standing_car = spin(@standing_car, pressed, workshop.engine.gearbox.shift_rpm, seconds)
    @seconds_revved += seconds
  }
}

// A bench stops dead when the task that keeps it ends, so this lasts until it has died away.
task run_the_bench {
  run while @is_on or speaker.is_bench_plugged_in

  await race(() => load_and_follow(), () => play_while_on())
}

// Hands the bench each change to the engine and its speed. It returns only if it can't be loaded.
fn load_and_follow() {
  await speaker.replace_context_if_in_doubt()
  var (loaded, kept) = await speaker.load_bench(Bench(workshop.unnamed, @standing_car)) else {
    toasts.show(why_not_live(), kind: :error)
    return player.stop()
  }

  on_exit(() => @node = none)
  @node = loaded
  loop {
    (engine, car) = (workshop.unnamed, @standing_car)
    await kept.run((edit bench) => bench.follow(engine, car))
    await until workshop.unnamed != engine or @standing_car != car
  }
}

// It may be switched on again while it's dying away, and then plays once it has.
fn play_while_on() {
  loop {
    await until @is_on and @is_loaded and speaker.is_free
    on_exit(() => speaker.hush())
    if @node is some(node) { speaker.play_bench(node) }
    await until not @is_on
  }
}

fn why_not_live() -> Str {
  if speaker.lacks_https() {
    "The engine can't run live here. That needs a page served by https."
  } else {
    "The live engine couldn't be loaded. Check your connection, and try again."
  }
}
