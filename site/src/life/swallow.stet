// A parent swallow. It hunts until its beakful is worth the flight, takes it home, hands it over,
// and sets out again. In the rain, a mother goes home to her young and broods them. A whistle
// calls it over to fly with the horse.
import math { tau }
import random { Rng }
import shading { Vec2, clamp, direction, mix, sin, smoothstep, vec2 }
import ../rules/beakful
import ../rules/colony { NestId, SwallowId, barn_of, nest_of, role_of }
import ../rules/food_chain { InsectId, same_except }
import ../rules/nest { Seat, hungriest_was_fed }
import ../rules/targets { Prospect }
import ./field { Field }
import ./flight { Flight }
import ./horse { Horse }
import ./insects { Insects }
import ./midge { hoof_height, skimming_height }

part swallow_claims

// These are in meters, and meters a second.
pub const door_height: F32 = 2.2
const sight: F32 = 24
const beak_reach: F32 = 1
const swoop_speed: F32 = 12.5
const skim_speed: F32 = 11
const cruise_speed: F32 = 16

const insects_per_glance = 10
const chance_of_a_catch = 0.9
const chance_of_following = 0.15
const seconds_per_mouthful: F32 = 0.4

pub type Errand =
  | searching
  | chasing(insect: InsectId)
  | with_horse
  | homing
  | at_nest(feeding: Seat?)

// While it's searching, it makes for `waypoint`. `pause` is how many seconds are left before it
// looks around again, hands over another mouthful, or wakes from a doze at the nest. `pace` makes
// some birds quicker than others. `height` is only for the picture, since the hunt takes place on a
// plane. `meters_at_turn` is how far it was from its barn's door when it last turned for home, and
// `had_enough` is whether its load was then worth the flight.
pub data Swallow {
  id: SwallowId,
  flight: Flight,
  pace: F32,
  pause: F32,
  errand: Errand = :at_nest(none),
  waypoint: Vec2 = Vec2.zero(),
  height: F32 = door_height,
  seconds_since_catch: F32 = 0,
  meters_at_turn: F32 = 0,
  had_enough: Bool = false,
}

// What all the swallows know at one moment.
pub data Outlook {
  field: Field,
  horse: Horse,
  airborne: List<InsectId>,
  is_roosting_time: Bool,
  is_raining: Bool,
  called_nest: NestId?,
}

pub fn Swallow.new(id: SwallowId, field: Field, edit rng: Rng) -> Swallow {
  (pace, delay) = rng.float32_pair()
  flight = Flight { at: field.door(barn_of(nest_of(id))), heading: vec2(0, 1), speed: 6 }
  Swallow { id, flight, pace: 0.88 + pace * 0.24, pause: delay * 6 }
}

pub fn Swallow.home(self, field: Field) -> Vec2 { field.door(barn_of(nest_of(@id))) }

pub fn Swallow.meters_from_home(self, field: Field) -> u16 {
  whole((@home(field) - @flight.at).length())
}

fn whole(amount: F32) -> u16 { u16(amount.to_int_clamped(0, 9999)) }

pub fn Swallow.is_needed_at_nest(self, insects: Insects, is_raining: Bool) -> Bool {
  is_raining and role_of(@id) == :mother and insects.nests[nest_of(@id)].needs_brooding()
}

// swallow_claims.stet spells out each of these claims, in the same order.
pub fn Swallow.step(
  edit self,
  edit insects: Insects,
  outlook: Outlook,
  edit rng: Rng,
  seconds: F32,
) {
  spec start = Start { bird: old self, insects: old insects, outlook, seconds }
  claim touches_only_its_own_beak_and_nest(start, self, insects)

  // Hunting
  claim picks_outside_its_turn(start, self, insects)
  claim chases_outside_its_turn(start, self)
  claim catches_only_what_it_chased(start, self, insects)
  claim counts_the_wait_for_a_catch(start, self, insects)

  // Going home
  claim turns_home_just_when_it_should(start, self, insects)
  claim notes_its_trip_as_it_turns(start, self, insects)
  claim goes_all_the_way_home(start, self)
  claim enters_by_its_own_door(start, self)

  // At the nest
  claim feeds_only_its_hungriest_chick(start, self, insects)
  claim hands_over_all_its_food(start, self, insects)
  claim sets_out_just_when_it_should(start, self)

  // The whistle
  claim is_with_horse_just_when_called(start, self)
  claim comes_out_when_called(start, self)
  claim keeps_its_load_by_the_horse(start, self, insects)
  claim looks_around_when_let_go(start, self)

  @pause -= seconds
  @seconds_since_catch += seconds
  if @is_called(insects, outlook) and @is_free_to_answer(insects) {
    return @answer_call(outlook, edit rng, seconds)
  }

  match @errand {
    :searching => @search(insects, outlook, edit rng, seconds)
    :chasing(insect) => @chase(insect, edit insects, outlook, edit rng, seconds)
    :with_horse => @leave_horse(outlook, seconds)
    :homing => @fly_home(outlook.field, seconds)
    :at_nest(_) => @tend_nest(edit insects, outlook, edit rng)
  }
}

fn Swallow.is_pausing(self) -> Bool { @pause > 0 }

fn Swallow.fly_toward(edit self, goal: Vec2, speed: F32, height: F32, seconds: F32) {
  @flight.steer(goal, speed * @pace, seconds)
  @height = mix(@height, height, seconds * 1.6)
}

// No swallow flies straight for long. On the way to a distant goal, it swings from side to side.
fn Swallow.roundabout_way_to(self, goal: Vec2, field: Field) -> Vec2 {
  to_goal = goal - @flight.at
  swing = sin(@seconds_since_catch * 1.1 + F32(@id)) * 0.75 * smoothstep(4, 28, to_goal.length())
  field.confine(@flight.at + to_goal.rotate(direction(swing)), 2)
}

// ## Hunting

fn Swallow.search(edit self, insects: Insects, outlook: Outlook, edit rng: Rng, seconds: F32) {
  proved require @errand == :searching
  claim if @errand is :chasing(picked) { is_outside_turn(picked, insects, @flight) }
  claim (@errand == :homing) == (has_run_out(old @pause) and @should_go_home(insects, outlook))

  // Whatever the rule picks, the bird goes after.
  claim every targets.pick(_, _) returned picked {
    if picked is some(target) { @errand == :chasing(target.insect) }
  }

  if outlook.is_raining {
    @keep_up_with(outlook.horse, outlook.field, seconds)
  } else {
    @roam(insects, outlook, edit rng, seconds)
  }

  if @is_pausing() { return }
  @pause = 0.2

  distance = @meters_from_home(outlook.field)
  has_enough =
    beakful.is_worth_the_flight(insects.beaks[@id], distance, whole(@seconds_since_catch))
  if has_enough or outlook.is_roosting_time or @is_needed_at_nest(insects, outlook.is_raining) {
    (@errand, @had_enough) = (:homing, has_enough)
    @meters_at_turn = (@home(outlook.field) - @flight.at).length()
  } else if @pick_target(insects, outlook, edit rng) is some(insect) {
    @errand = :chasing(insect)
  }
}

fn Swallow.roam(edit self, insects: Insects, outlook: Outlook, edit rng: Rng, seconds: F32) {
  if (@waypoint - @flight.at).length() < 6 or not @flight.can_turn_to(@waypoint) {
    @waypoint = promising_place(insects, outlook, edit rng)
  }

  @fly_toward(@roundabout_way_to(@waypoint, outlook.field), cruise_speed, 2.6, seconds)
}

// In the rain there are no clouds to make for. Each bird has its own place beside the horse, and
// slows as it gets there, which tightens its turn.
fn Swallow.keep_up_with(edit self, horse: Horse, field: Field, seconds: F32) {
  aside = (4 + F32(@id % 7)) * (if @id % 4 < 2 { -1 } else { 1 })
  @waypoint = field.confine(horse.at + vec2(horse.speed * 0.8, aside).rotate(horse.heading), 2)
  speed = mix(skim_speed, cruise_speed, smoothstep(6, 20, (@waypoint - @flight.at).length()))
  @fly_toward(@roundabout_way_to(@waypoint, field), speed, skimming_height, seconds)
}

// A cloud shows from much farther off than one insect does. With none in the air, anywhere will do.
fn promising_place(insects: Insects, outlook: Outlook, edit rng: Rng) -> Vec2 {
  (x, y) = rng.float32_pair()
  if rng.choice(outlook.airborne) is some(insect) and insects.air.get(insect) is some(midge) {
    return outlook.field.confine(midge.cloud + (vec2(x, y) - 0.5) * 24, 4)
  }

  outlook.field.confine(vec2(x, y) * outlook.field.size, 6)
}

// A glance takes in just a few insects, so birds that fly side by side seldom want the same one.
fn Swallow.pick_target(self, insects: Insects, outlook: Outlook, edit rng: Rng) -> InsectId? {
  claim if result is some(picked) { is_outside_turn(picked, insects, @flight) }
  claim before targets.pick(_, radius) { radius == @flight.turn_radius() }

  var prospects = List<Prospect>()
  for _ in 0..insects_per_glance {
    // Each prospect describes an insect that's really in the air, as this bird sees it.
    invariant every prospect in prospects {
      insects.air.get(prospect.insect) is some(seen)
        and prospect.seen == @flight.bearing_of(seen.at)
        and prospect.meeting == @flight.bearing_of(@flight.meeting_place(seen.at, seen.velocity))
    }

    insect = try rng.choice(outlook.airborne)
    midge = insects.air.get(insect) else continue
    if (midge.at - @flight.at).length() > sight { continue }
    meeting = @flight.bearing_of(@flight.meeting_place(midge.at, midge.velocity))
    prospects.push(Prospect { insect, seen: @flight.bearing_of(midge.at), meeting })
  }

  targets.pick(prospects, @flight.turn_radius())?.insect
}

// The chase is off if the insect has gone, or has dodged inside the turn.
fn Swallow.chase(
  edit self,
  insect: InsectId,
  edit insects: Insects,
  outlook: Outlook,
  edit rng: Rng,
  seconds: F32,
) {
  meeting = @aim(insects)
  is_on_course = meeting is some(place) and @flight.can_turn_to(place)
  height = if outlook.is_raining { skimming_height } else { hoof_height }
  @fly_toward(meeting else (@flight.at + @flight.heading), swoop_speed, height, seconds)

  is_in_reach =
    insects.air.get(insect) is some(midge) and (midge.at - @flight.at).length() < beak_reach
  if is_in_reach and rng.chance(chance_of_a_catch) and insects.snap_up(@id, insect) {
    @seconds_since_catch = 0
  }

  if is_in_reach or not is_on_course { @follow_through(outlook, edit rng) }
}

// Where it expects to meet the insect that it's chasing.
pub fn Swallow.aim(self, insects: Insects) -> Vec2? {
  :chasing(insect) = @errand else return none
  midge = try insects.air.get(insect)
  @flight.meeting_place(midge.at, midge.velocity)
}

// Hit or miss, a swoop carries on out of the cloud before the bird looks for another target. Now
// and then it goes on to catch up with the horse, since that's where the next cloud will be.
fn Swallow.follow_through(edit self, outlook: Outlook, edit rng: Rng) {
  (veer, glide) = rng.float32_pair()
  horse = outlook.horse
  if horse.speed > 2 and rng.chance(chance_of_following) {
    @waypoint = horse.at + horse.heading * (horse.speed * 1.5) + direction(veer * tau) * 12
    @pause = min((horse.at - @flight.at).length() / cruise_speed, 3)
  } else {
    @waypoint = @flight.at + @flight.heading.rotate(direction(veer * 1.6 - 0.8)) * 22
    @pause = 0.1 + glide * glide * 0.6
  }

  @waypoint = outlook.field.confine(@waypoint, 2)
  @errand = :searching
}

// ## Answering a whistle

// A mother whose young need her in the rain takes no notice of a whistle.
fn Swallow.is_called(self, insects: Insects, outlook: Outlook) -> Bool {
  outlook.called_nest == nest_of(@id) and not @is_needed_at_nest(insects, outlook.is_raining)
}

// A trip home and a delivery come first. A bird that's only sitting doesn't wait out its pause,
// which may be a long doze.
fn Swallow.is_free_to_answer(self, insects: Insects) -> Bool {
  match @errand {
    :searching | :chasing(_) | :with_horse => true
    :homing => false
    :at_nest(feeding) => insects.beaks[@id] == 0 and (feeding is none or not @is_pausing())
  }
}

fn Swallow.answer_call(edit self, outlook: Outlook, edit rng: Rng, seconds: F32) {
  if @errand is :at_nest(_) {
    @set_out(outlook.field, edit rng)
  } else {
    @fly_with_horse(outlook, seconds)
  }

  @errand = :with_horse
}

// Once it's let go, it flies out this step, and looks around at the next.
fn Swallow.leave_horse(edit self, outlook: Outlook, seconds: F32) {
  @fly_with_horse(outlook, seconds)
  (@errand, @pause) = (:searching, 0)
}

// It makes for its place beside the horse, and skims the grass there.
fn Swallow.fly_with_horse(edit self, outlook: Outlook, seconds: F32) {
  @waypoint = outlook.field.confine(@way_beside(outlook.horse), 2)

  // It comes straight, since the horse may be trotting off. It eases up as it draws level, and
  // while it's facing away, or its turn would carry it wide.
  ahead = @flight.heading.dot(@waypoint - @flight.at)
  @fly_toward(@waypoint, clamp(2 + ahead * 1.6, 6, cruise_speed), skimming_height, seconds)
}

// She keeps to the horse's left, and he to its right. If it's too slow for that, they circle it.
fn Swallow.way_beside(self, horse: Horse) -> Vec2 {
  side = role_of(@id).side
  if horse.speed > 5 {
    return horse.at + vec2(horse.speed * 0.5, side * 5).rotate(horse.heading)
  }

  horse.at + (@flight.at - horse.at).normalize_or_zero().rotate(direction(side * 0.6)) * 8
}

// ## Going home

// It slows as it nears the door, which tightens its turn enough to get in.
fn Swallow.fly_home(edit self, field: Field, seconds: F32) {
  distance = (@home(field) - @flight.at).length()
  speed = clamp(3 + distance * 0.9, 5, cruise_speed)
  height = door_height + smoothstep(15, 50, distance) * 3
  @fly_toward(@roundabout_way_to(@home(field), field), speed, height, seconds)
  if distance < 1 { (@errand, @pause) = (:at_nest(none), 0) }
}

fn Swallow.tend_nest(edit self, edit insects: Insects, outlook: Outlook, edit rng: Rng) {
  @flight.at = @home(outlook.field)
  if @is_pausing() { return }
  @pause = seconds_per_mouthful
  fed = insects.deliver(@id)
  @errand = :at_nest(fed)

  has_eggs = insects.nests[nest_of(@id)].chicks.is_empty()
  if fed is not none or has_eggs or @is_needed_at_nest(insects, outlook.is_raining) { return }

  // Each bird dozes for its own while, so they don't all leave in the same instant at dawn.
  if outlook.is_roosting_time {
    @pause = F32(rng.float()) * 9
  } else {
    @set_out(outlook.field, edit rng)
  }
}

fn Swallow.set_out(edit self, field: Field, edit rng: Rng) {
  (angle, _) = rng.float32_pair()
  @flight = Flight { at: @home(field), heading: direction(0.4 + angle * 2.3), speed: 8 }
  @waypoint = @flight.at + @flight.heading * 12
  @errand = :searching
  @seconds_since_catch = 0
}
