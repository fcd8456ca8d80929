// An engine, and how it goes by, as pieces of an address.
import codec
import json
import ./engine { Engine }
import ./plan { GearNumber, Plan, Run, Setback, Speed }

pub fn encode(engine: Engine) -> Text { codec.base64_url(json.encode(engine)) }

// Reading checks every limit, so a link can't bring in an engine that the workshop couldn't build.
pub fn decode(text: Str) -> Engine? { json.try_decode<Engine>(try codec.from_base64(text)?.utf8()) }

// The engine comes last, so a link that's been cut short can't pass for one with other settings.
pub fn query(engine: Engine, plan: Plan) -> Text {
  gear = if plan.gear is some(number) { "{number}" } else { "auto" }
  "run={plan.run.name}&speed={plan.speed}&gear={gear}&distance={plan.setback}"
    + "&engine={encode(engine)}"
}

// `find` gives a parameter of the query. An old link has no settings, and so gets the defaults.
pub fn read_plan(find: fn(Str) -> Text?) -> Plan? {
  var plan = Plan {}
  if find("run") is some(text) { plan.run = try Run.from_name(text) }
  if find("speed") is some(text) { plan.speed = try Speed.of(try text.to_int()) }
  if find("gear") is some(text) and text != "auto" {
    plan.gear = try GearNumber.of(try text.to_int())
  }

  if find("distance") is some(text) { plan.setback = try Setback.of(try text.to_int()) }
  plan
}
