// The horse and its rider, as a jointed figure that can be seen from any side. A joint is given in
// a real horse's meters, as so far forward, to the right and up.
import math { tau }
import shading { Rgb, Vec2, Vec3, cos, direction, mix, sin, smoothstep, srgb, tanh, vec2, vec3 }
import ../life/field { Field }
import ../life/horse { Horse, Pace }
import ../life/meadow { Meadow }
import ./stage { Area, Stage, project }
import ./strokes { Stroke }

// Like the birds, the horse is drawn larger than life.
const scale: F32 = 3

// A figure that's seen as steeply as the ground is would have its length added to its height when
// it headed away. So it's seen from lower down, as if it had this share of its depth.
const depth_share: F32 = 0.42

const coat = srgb(0x7a3c1e)
const dark_coat = srgb(0x62301a)
const face = srgb(0x8c4a24)
const mane = srgb(0x2a1a16)
const cream = srgb(0xf7efdc)
const jacket = srgb(0xc8322c)
const skin = srgb(0xe0a57e)
const saddle_cloth = srgb(0x24506e)

data Limb { from: Vec3, to: Vec3, from_radius: F32, to_radius: F32, color: Rgb }

fn Limb.new(from: Vec3, to: Vec3, from_radius: F32, to_radius: F32, color: Rgb) -> Limb {
  Limb { from, to, from_radius, to_radius, color }
}

// How far through a stride each leg swings. At a trot they move in diagonal pairs.
table Leg    | forward: F32 | side: F32 | at_trot: F32 | at_canter: F32 {
  left_fore  | 0.5          | -0.18     | 0.5          | 0.55
  right_fore | 0.5          | 0.18      | 0            | 0.35
  left_hind  | -0.55        | -0.2      | 0            | 0
  right_hind | -0.55        | 0.2       | 0.5          | 0.82
}

// The figure is under this many meters tall.
const tallest: F32 = 8.2

// How far it reaches over the ground from the horse's place, each way.
fn reach(horse: Horse) -> Vec2 { vec2(mix(2.4, 5.1, horse.heading.x.abs()), 2.4) }

// This holds the whole figure, and doesn't change with its stride.
pub fn area(horse: Horse) -> Area {
  top_left = project(horse.at, tallest) - vec2(reach(horse).x, 0)
  Area { top_left, size: project(horse.at + reach(horse), 0) - top_left }
}

// The horse can ride to within a meter of the meadow's edge, but its figure is much longer than
// that. So there it's shown just far enough in to be whole.
pub fn in_frame(horse: Horse, field: Field) -> Horse {
  margin = reach(horse)
  Horse { ..horse, at: horse.at.min(field.size - margin).max(vec2(margin.x, 0)) }
}

pub fn shown(meadow: Meadow) -> Horse { in_frame(meadow.horse, meadow.field) }

// The viewer looks down from the near side, so what's nearer or higher is drawn later.
pub fn figure(horse: Horse, stage: Stage) -> List<Stroke> {
  limbs(horse, stage.time)
    .sorted_by(
      limb => (limb.from + limb.to).xy().rotate(horse.heading).y + (limb.from.z + limb.to.z) * 0.3
    )
    .map(limb => limb.flattened(horse, project(Vec2.zero(), 1)))
}

pub fn shadow(horse: Horse, stage: Stage) -> List<Stroke> {
  limbs(horse, stage.time).map(limb => limb.flattened(horse, stage.light.shadow))
}

// `up` is where a meter of height goes in the picture.
fn Limb.flattened(self, horse: Horse, up: Vec2) -> Stroke {
  Stroke {
    from: project(on_ground(@from, horse), 0) + up * (@from.z * scale),
    to: project(on_ground(@to, horse), 0) + up * (@to.z * scale),
    from_radius: @from_radius * scale,
    to_radius: @to_radius * scale,
    color: @color,
  }
}

fn on_ground(joint: Vec3, horse: Horse) -> Vec2 {
  horse.at + joint.xy().rotate(horse.heading) * vec2(1, depth_share) * scale
}

// `cycle` is the angle that the stride has reached. The other fields run from 0 to 1.
data Gait { cycle: F32, effort: F32, canter: F32 }

fn limbs(horse: Horse, time: F32) -> List<Limb> {
  gait = Gait {
    cycle: F32(horse.strides.floor_mod(1) * tau),
    effort: smoothstep(0, Pace.trot.speed * 0.7, horse.speed),
    canter: smoothstep(Pace.trot.speed, Pace.canter.speed * 0.85, horse.speed),
  }

  bounce = mix(sin(gait.cycle * 2) * 0.025, sin(gait.cycle) * 0.05, gait.canter) * gait.effort
  rock = cos(gait.cycle) * 0.05 * gait.canter
  (chest, rump) = (vec3(0.42, 0, 1.22 + bounce + rock), vec3(-0.48, 0, 1.25 + bounce - rock))
  var all = trunk(rump, chest)
  for leg in Leg.all {
    all += leg.limbs(gait, if leg.forward > 0 { chest.z } else { rump.z })
  }

  all
    + neck_and_head(chest, horse, gait, time)
    + tail(rump, gait, time)
    + rider(vec3(0, 0, 1.56 + bounce * 1.5), gait)
}

// The barrel is in two halves, and the shoulders and haunches stand out from it, so that the horse
// is as solid from the front or the back as it is from the side.
fn trunk(rump: Vec3, chest: Vec3) -> List<Limb> {
  [F32(-1), 1].flat_map(side => [
    Limb(
      rump + vec3(0.1, side * 0.08, 0),
      chest + vec3(-0.1, side * 0.08, -0.02),
      0.29,
      0.31,
      coat,
    ),
    Limb(
      rump + vec3(0, side * 0.14, 0.02),
      rump + vec3(-0.07, side * 0.17, -0.08),
      0.27,
      0.23,
      coat,
    ),
    Limb(
      chest + vec3(0, side * 0.12, 0.03),
      chest + vec3(0.1, side * 0.15, -0.09),
      0.24,
      0.21,
      coat,
    ),
  ])
}

// A leg folds while it swings forward, and is straight while it pushes back.
fn Leg.limbs(self, gait: Gait, body_height: F32) -> List<Limb> {
  cycle = gait.cycle + mix(@at_trot, @at_canter, gait.canter) * tau
  swing = sin(cycle) * (0.42 + gait.canter * 0.3) * gait.effort
  fold = max(cos(cycle), 0) * gait.effort
  (upper, lower) = if @forward > 0 {
    (swing + fold * 0.5, swing - fold)
  } else {
    (swing - 0.25 - fold * 0.3, swing + fold * 0.6)
  }

  hip = vec3(@forward, @side, body_height - 0.1)
  knee = hip + vec3(sin(upper), 0, -cos(upper)) * 0.58
  hoof = knee + vec3(sin(lower), 0, -cos(lower)) * 0.52
  [Limb(hip, knee, 0.16, 0.065, coat), Limb(knee, hoof, 0.055, 0.055, mane)]
}

// It carries its head higher as it comes and lower as it goes, which evens out the slant of the
// view. Either way it looks a little aside, or its head would be lost against its rider or chest.
fn neck_and_head(chest: Vec3, horse: Horse, gait: Gait, time: F32) -> List<Limb> {
  (grazing, nearing) = (horse.grazing, horse.heading.y)
  nod = sin(gait.cycle + 1) * 0.06 * gait.effort + sin(time * 3) * 0.03 * grazing
  raised = mix(0.8 - gait.canter * 0.25 + nearing * 0.2, -0.6, grazing) + nod
  base = chest + vec3(0.1, 0, 0.08)
  poll = base + vec3(cos(raised), 0, sin(raised)) * 0.68
  droop = mix(-0.7, -1.3, grazing)
  muzzle = poll + vec3(cos(droop), 0, sin(droop)) * 0.46
  (crest, brow) = (vec3(-sin(raised), 0, cos(raised)), vec3(-sin(droop), 0, cos(droop)))
  var all: List<Limb> = [
    Limb(base, poll, 0.26, 0.13, dark_coat),
    Limb(base + crest * 0.24, poll + crest * 0.12, 0.07, 0.06, mane),
    Limb(poll, muzzle, 0.16, 0.09, face),
    Limb(muzzle, muzzle + vec3(0.02, 0, -0.02), 0.09, 0.085, mane),
    Limb(poll.mix(muzzle, 0.2) + brow * 0.12, muzzle + brow * 0.07, 0.045, 0.03, cream),
  ]

  for side in [F32(-1), 1] {
    eye = poll.mix(muzzle, 0.22) + brow * 0.04 + vec3(0, side * 0.12, 0)
    all += [
      Limb(
        poll + vec3(0, side * 0.09, 0.1),
        poll + vec3(0.02, side * 0.14, 0.28),
        0.05,
        0.014,
        coat,
      ),
      Limb(eye, eye + vec3(0.01, 0, 0), 0.033, 0.033, mane),
    ]
  }

  // It looks to the side that it's veering to, and to the window's right if it's going straight.
  aside = direction(nearing.powi(3) * tanh(horse.heading.x * 14 + 1.2) * -0.36)
  all.map(limb => Limb {
    ..limb,
    from: turned(limb.from, base, aside),
    to: turned(limb.to, base, aside),
  })
}

fn turned(joint: Vec3, pivot: Vec3, turn: Vec2) -> Vec3 {
  Vec3.of(pivot.xy() + (joint - pivot).xy().rotate(turn), joint.z)
}

// It streams out at speed, and swishes when the horse is still.
fn tail(rump: Vec3, gait: Gait, time: F32) -> List<Limb> {
  lift = gait.effort * 0.5 + gait.canter * 0.5
  swish = sin(time * 2.3) * mix(0.25, 0.08, gait.effort)
  dock = rump + vec3(-0.26, 0, 0.17)
  bend = dock + vec3(-0.16 - lift * 0.14, swish * 0.3, -0.16 + lift * 0.14)
  tip = bend + vec3(-0.05 - lift * 0.42, swish, -0.55 + lift * (0.38 + sin(gait.cycle) * 0.1))
  [Limb(dock, bend, 0.04, 0.085, mane), Limb(bend, tip, 0.085, 0.025, mane)]
}

fn rider(seat: Vec3, gait: Gait) -> List<Limb> {
  shoulders =
    seat + vec3(0.04 + gait.effort * 0.05 + gait.canter * 0.2, 0, 0.5 - gait.canter * 0.07)
  head = shoulders + vec3(0.04, 0, 0.24)
  var all: List<Limb> = [
    Limb(seat + vec3(0, 0, 0.1), shoulders, 0.13, 0.145, jacket),
    Limb(head, head + vec3(0, 0, 0.03), 0.095, 0.1, skin),
    Limb(head + vec3(-0.17, 0, 0.08), head + vec3(0.17, 0, 0.08), 0.04, 0.04, cream),
    Limb(head + vec3(0, -0.17, 0.08), head + vec3(0, 0.17, 0.08), 0.04, 0.04, cream),
    Limb(head + vec3(0, 0, 0.11), head + vec3(0, 0, 0.13), 0.11, 0.1, cream),
  ]

  for side in [F32(-1), 1] {
    (knee, elbow) =
      (seat + vec3(0.22, side * 0.38, -0.16), shoulders + vec3(0.04, side * 0.2, -0.22))
    all += [
      Limb(
        seat + vec3(-0.14, side * 0.14, -0.12),
        seat + vec3(0.1, side * 0.14, -0.12),
        0.16,
        0.16,
        saddle_cloth,
      ),
      Limb(seat + vec3(0, side * 0.14, 0.04), knee, 0.095, 0.065, cream),
      Limb(knee, knee + vec3(-0.08, 0, -0.26), 0.06, 0.05, mane),
      Limb(shoulders + vec3(0, side * 0.15, 0), elbow, 0.06, 0.05, jacket),
      Limb(elbow, elbow + vec3(0.26, side * -0.12, -0.04), 0.05, 0.035, jacket),
    ]
  }

  all
}
