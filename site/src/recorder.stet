// Keeps a recording of the workshop's engine on its planned trip.
import worker
import ./planner
import ./recording { Recording, record }
import ./speaker
import ./workshop

// This is none while it's being made, so it's never a recording of an earlier engine or run.
pub var latest: Recording? = none

// The recordings are made by a script that has to be loaded.
pub var is_loading = false

task keep_up_to_date {
  restart on workshop.unnamed, planner.plan

  @latest = none

  // A slider that's being dragged shouldn't start a recording at every notch.
  await sleep(120ms)
  await load_script()
  made = await make()

  // No other sound of a drive can begin during the blend's waits, since there's no recording yet.
  await speaker.blend_into(made)
  @latest = made
}

// An empty job tells a worker that's still loading from one that's at work.
fn load_script() {
  on_exit(() => @is_loading = false)
  @is_loading = true
  _ = await worker.run(() => true)
}

// A request for the script may have hung, so this drops it and makes another.
pub fn retry_if_loading() {
  if @is_loading { keep_up_to_date.restart() }
}

// It's of the engine and the plan as they are at the call, whatever changes during the wait.
pub fn make() -> Recording {
  (engine, plan) = (workshop.unnamed, planner.plan)
  await worker.run(() => record(engine, plan)) else record(engine, plan)
}
