// A plan as a short piece of text, for an address such as "?table=v2_egg_820_6_90_48_-40_…_end".
import ./plan { Aim, ArmLength, BounceCount, Coordinate, GuestCount, Plan, Spot }
import ./shape { Shape, handle_count }

// The ending shows that a link is whole. Older links have neither mark, so without the beginning a
// link that had lost its ending would pass for one of those.
const beginning = "v2_"
const ending = "_end"

pub fn write(plan: Plan) -> Text {
  var text = "{beginning}{plan.shape.name}_{plan.aim}_{plan.guests}_{plan.reach}_{plan.bounces}"
  text.add("_{plan.salt.x}_{plan.salt.y}")
  for pull in plan.pulls { text.add("_{pull.x}_{pull.y}") }
  text + ending
}

pub fn read(text: Str) -> Plan? {
  fields = if text.strip_prefix(beginning) is some(rest) {
    try rest.strip_suffix(ending)
  } else {
    text
  }

  parts = fields.split('_').list()
  if parts.size != 7 + 2 * handle_count { return none }

  var plan = Plan {
    shape: try Shape.from_name(parts[0]),
    aim: try Aim.of(try parts[1].to_int()),
    guests: try GuestCount.of(try parts[2].to_int()),
    reach: try ArmLength.of(try parts[3].to_int()),
    bounces: try BounceCount.of(try parts[4].to_int()),
    salt: try read_spot(parts[5], parts[6]),
  }

  for handle in 0..handle_count {
    plan.pulls[handle] = try read_spot(parts[7 + 2 * handle], parts[8 + 2 * handle])
  }

  plan
}

fn read_spot(x: Str, y: Str) -> Spot? {
  Spot { x: try Coordinate.of(try x.to_int()), y: try Coordinate.of(try y.to_int()) }
}

test "a plan reads back from its link" (plan: Plan) { expect read(write(plan)) == plan }

test "no link can be read if it's cut anywhere" (plan: Plan) {
  text = write(plan)
  for size in 0..text.size { expect read(text.first_bytes(size)) is none }
}

test "a link that's cut short or out of range isn't read" {
  good = "egg_820_6_90_48_-40_150" + "_0".repeat(16)
  expect read(good) is not none
  expect read(good.first_bytes(good.size - 2)) is none and read("") is none
  expect read(good.replace("_6_", "_13_")) is none and read(good.replace("egg", "cube")) is none
}
