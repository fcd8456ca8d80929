// The plan that's been chosen, which is kept in the browser, and the trip that it leads to.
import storage
import ./plan { Plan }
import ./trip { Trip }
import ./workshop

live saved = storage.slot("plan", Plan {})

pub live plan = @saved.value
pub live trip = Trip(workshop.unnamed, @plan)

pub fn change(apply: pure fn(edit Plan)) { @saved.change(apply) }
