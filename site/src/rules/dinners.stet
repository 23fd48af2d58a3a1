// Six dinners to make fair, each of which lets the host change only some things.
import json { Json }
import ./plan { Plan, Spot }
import ./rim { Refusal }
import ./setting { Setting }

pub table Dinner | title: Str        | may_bend: Bool | may_move_salt: Bool | may_aim: Bool {
  supper         | "Supper for five" | false          | false               | true
  corners        | "The far corners" | false          | false               | true
  long           | "The long table"  | false          | true                | true
  egg            | "A glued cellar"  | true           | false               | false
  stadium        | "Match night"     | false          | false               | true
  banquet        | "The banquet"     | true           | true                | true
}

pub Dinner is Json

pub table story(dinner: Dinner) -> Str {
  :supper  => "A round table always draws a star. Aim for one that treats all five alike."
  :corners => "The opening shot is trapped in a loop that misses every corner. Find a better aim."
  :long    => "From the middle of an ellipse, hardly any aim is fair. Move the salt first."
  :egg     => "The saltcellar is glued down, and so is its aim. Bend the egg instead."
  :stadium => "A stadium scatters the salt, so very few aims are fair. The butler knows which."
  :banquet => "Twelve guests and a narrow waist. Bend, move and aim as you please."
}

// How the table is laid when the dinner begins.
pub table opening(dinner: Dinner) -> Plan {
  :supper  => Plan { shape: :round, salt: Spot { y: 130 }, aim: 40, guests: 5, reach: 70, bounces: 24 }
  :corners => Plan { shape: :cushion, salt: Spot { x: -150, y: 130 }, aim: 1280, guests: 4, reach: 70, bounces: 40 }
  :long    => Plan { shape: :ellipse, salt: Spot {}, aim: 350, guests: 6, reach: 80, bounces: 36 }
  :egg     => Plan { shape: :egg, salt: Spot { x: -20, y: 150 }, aim: 800, guests: 5, reach: 85, bounces: 36 }
  :stadium => Plan { shape: :stadium, salt: Spot { x: -90, y: 60 }, aim: 600, guests: 7, reach: 100, bounces: 30 }
  :banquet => Plan { shape: :peanut, salt: Spot { x: -230, y: 40 }, aim: 200, guests: 12, reach: 100, bounces: 36 }
}

pub fn Dinner.next(self) -> Dinner? { Dinner.all.get(Int(self) + 1) }

// Whether a plan differs from the opening one only in what this dinner leaves to the host.
pub fn Dinner.allows(self, plan: Plan) -> Bool {
  spec given = opening(self)
  spec is_same_party =
    plan.guests == given.guests and plan.reach == given.reach and plan.bounces == given.bounces
  claim result
    == (is_same_party
      and plan.shape == given.shape
      and (@may_bend or plan.pulls == given.pulls)
      and (@may_move_salt or plan.salt == given.salt)
      and (@may_aim or plan.aim == given.aim))

  var fixed = plan
  start = opening(self)
  if @may_bend { fixed.pulls = start.pulls }
  if @may_move_salt { fixed.salt = start.salt }
  if @may_aim { fixed.aim = start.aim }
  fixed == start
}

// Whether the rim has pushed salt that's meant to stay where it is.
pub fn Dinner.is_unglued(self, laid: Setting) -> Bool {
  not @may_move_salt and not laid.rim.surrounds(laid.plan.salt.vector(), rim.salt_margin)
}

// Fails with a `Refusal` if the plan's table can't be built, or else if it would push glued salt.
pub fn Dinner.lay(self, plan: Plan) -> Setting {
  claim if succeeds { identical(result, Setting.of(plan)) }
  claim if succeeds and not @may_move_salt { identical(result.salt, plan.salt.vector()) }
  claim if Setting.of(plan) succeeds { fails == @is_unglued(Setting.of(plan)) }

  laid = Setting.of(plan)
  if @is_unglued(laid) { fail Refusal { fault: :pushes_salt, at: plan.salt.vector() } }
  laid
}
