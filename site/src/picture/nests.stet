// Mud nests, the chicks in them, and the parents that come to feed them. A nest is measured from
// the middle of its rim, and reaches almost to 1 on each side.
import gpu
import graphics { RenderPass }
import shading {
  Quad, Rgb, Rgba, Vec2, floor, fract, mix, noise, saturate, sin, smoothstep, srgb, vec2,
}
import ../life/meadow { Meadow }
import ../rules/colony { NestId, Parent }
import ../rules/nest { Chick, Seat, brood_size, full_growth }
import ./birds { Bird, cream, navy, rust, steel_blue }
import ./light
import ./stage { Stage, coverage }
import ./strokes { Stroke, outside_oval }

const mud = srgb(0xb08d62)
const shell = srgb(0xf8efdf)
const bare_skin = srgb(0xf0a08c)
const down = srgb(0xb9b0ac)
const bill = srgb(0xffe55c)
const throat = srgb(0xf0701c)

// Where a nest is drawn. `scale` is its half width in the picture.
pub data Mount { nest: NestId, rim: Vec2, scale: F32, is_in_lens: Bool = false }

// A chick is measured from the middle of its head, whose radius is 1. `age`, `gape` and `waking`
// run from 0 to 1.
data Nestling { head: Vec2, radius: F32, tilt: F32, age: F32, gape: F32, waking: F32 }

data Cup { rim: Vec2, scale: F32, seed: F32, has_eggs: Bool }

pub fn draw(edit pass: RenderPass, mounts: [Mount], meadow: Meadow, stage: Stage) {
  indoors = Stage { ..stage, light: light.indoors }
  brooded = mounts.filter(mount => mount.is_brooded(meadow))
  strokes.draw(
    edit pass,
    brooded.flat_map(mount => birds.brooding_body(mount.rim, mount.scale)),
    indoors,
  )

  nestlings = mounts.flat_map(mount => {
    is_brooded = mount.is_brooded(meadow)
    meadow.insects.nests[mount.nest].chicks.map(chick => mount.nestling(chick, is_brooded, stage))
  })

  pass.draw_quads(
    gpu.Buffer.of(nestlings),
    :alpha,
    nestling => Quad.rectangle(nestling.head, vec2(2.8, 5) * nestling.radius, nestling.tilt),
    (pixel, nestling) => nestling.paint(
      (pixel.uv - 0.5) * vec2(2.8, 5),
      stage.pixel / nestling.radius,
    ),
  )
  pass.draw_quads(
    gpu.Buffer.of(mounts.map(mount => mount.cup(meadow))),
    :alpha,
    cup => Quad.square(cup.rim, cup.scale),
    (pixel, cup) => cup.paint(pixel.uv * 2 - 1, stage.pixel / cup.scale),
  )
  draw_parents(edit pass, mounts, meadow, indoors)
}

fn Mount.is_brooded(self, meadow: Meadow) -> Bool { meadow.is_brooding(Parent.mother.id_in(@nest)) }

// ## Chicks

fn seat_offset(seat: Seat) -> F32 { (F32(seat) - F32(brood_size - 1) / 2) * 0.42 }

// The hungrier a chick is, the higher it stretches and the wider it gapes, until it falls asleep.
// Under its mother's wings, it only peeps over the rim.
fn Mount.nestling(self, chick: Chick, is_brooded: Bool, stage: Stage) -> Nestling {
  age = saturate(F32(chick.growth()) / F32(full_growth))
  waking = 1 - stage.light.night
  begging = smoothstep(70, 190, F32(chick.hunger)) * waking
  wobble = sin(stage.time * (3 + F32(chick.seat) * 0.7) + F32(@nest * 5 + chick.seat))
  stretch = if is_brooded {
    0.09 + begging * (0.04 + wobble * 0.02)
  } else {
    mix(0.09, 0.32, age) + begging * (0.1 + wobble * 0.02)
  }

  Nestling {
    head: @rim + vec2(seat_offset(chick.seat), -stretch) * @scale,
    radius: mix(0.15, 0.25, age) * @scale,
    tilt: wobble * (0.05 + begging * 0.1),
    age,
    waking,
    gape: begging * (0.9 + wobble * 0.1),
  }
}

fn Nestling.paint(self, at: Vec2, pixel: F32) -> Rgba {
  fluff = (noise(at * 5) - 0.5) * 0.35 * smoothstep(0.1, 0.35, @age) * smoothstep(0.85, 0.5, @age)
  outline = min(at.length() - 1, outside_oval(at - vec2(0, 1.6), vec2(mix(0.6, 1.05, @age), 1.3)))

  // The bill is a flat line when it's shut, and opens into a diamond.
  mouth = ((at - vec2(0, 0.08)) / vec2(mix(0.5, 0.7, @gape), mix(0.16, 0.8, @gape))).abs()
  from_gullet = mix(mouth.x + mouth.y, mouth.length(), 0.35)
  eye = vec2(at.x.abs() - 0.6, at.y + 0.33)

  @plumage(at)
    .mix(
      navy * 0.15,
      coverage(outside_oval(eye, vec2(0.16, mix(0.035, 0.16, @age.sqrt() * @waking))), pixel),
    )
    .mix(
      cream,
      coverage((eye + 0.05).length() - 0.05, pixel) * @age * @waking * smoothstep(0.2, 0.1, pixel),
    )
    .mix(
      bill.mix(throat, smoothstep(0.75, 0.3, from_gullet) * @gape),
      coverage(from_gullet - 1, pixel * 2),
    )
    .with_alpha(coverage(outline + fluff, pixel))
}

// It hatches bare, grows gray down, and ends up with its parents' blue cap and red throat.
fn Nestling.plumage(self, at: Vec2) -> Rgb {
  feathers = steel_blue
    .mix(cream, smoothstep(0.9, 1.1, at.y) * smoothstep(0.9, 0.6, at.x.abs()))
    .mix(rust, smoothstep(0.1, -0.05, outside_oval(at - vec2(0, 0.45), vec2(0.62, 0.48))))
  bare_skin.mix(down, smoothstep(0.15, 0.4, @age)).mix(feathers, smoothstep(0.4, 0.7, @age))
    * (1 - at.y * 0.16 - at.x * at.x * 0.2)
}

// ## The nest itself

fn Mount.cup(self, meadow: Meadow) -> Cup {
  has_eggs = meadow.insects.nests[@nest].chicks.is_empty()
  Cup { rim: @rim, scale: @scale, seed: F32(@nest) * 3.7, has_eggs }
}

// It's built of mud pellets, in courses like a wall's.
fn Cup.paint(self, at: Vec2, pixel: F32) -> Rgba {
  course = (at.y + at.x * at.x * 0.08) * 7 + noise(at * 4 + @seed) * 0.5
  cell = vec2(at.x * 5.5 + floor(course) * 0.43 + @seed, course)
  bulge = smoothstep(0.75, 0.1, (cell.map(fract) - vec2(0.5, 0.35)).length())
  clay = mud * ((0.55 + bulge * 0.45) * (0.7 + noise(cell.map(floor) * 3) * 0.5) * (1 - at.y))
  outline =
    max(outside_oval(at, vec2(0.9, 0.58)), -at.y - at.x * at.x * 0.08) + (0.6 - bulge) * 0.035

  on_egg = vec2((at.x.abs() - 0.3).abs() - 0.15, at.y + 0.07)
  eggs = if @has_eggs { coverage(outside_oval(on_egg, vec2(0.14, 0.2)), pixel) } else { 0 }
  speckled = shell.mix(rust, smoothstep(0.7, 0.9, noise(at * 30 + @seed)) * 0.7)
  speckled.mix(clay, max(coverage(outline, pixel), 1 - eggs))
    .with_alpha(max(coverage(outline, pixel), eggs))
}

// ## Parents

fn draw_parents(edit pass: RenderPass, mounts: [Mount], meadow: Meadow, stage: Stage) {
  strokes.draw(edit pass, mounts.flat_map(mount => mount.sitters(meadow, stage.time)), stage)
  visitors = mounts.flat_map(mount => mount.visitors(meadow, stage.time))
  birds.draw(edit pass, gpu.Buffer.of(visitors), stage)
}

// A parent that's home with nothing to hand over sits on its own end of the rim, unless it's
// brooding.
fn Mount.sitters(self, meadow: Meadow, time: F32) -> List<Stroke> {
  idle = Parent.all.filter(parent => meadow.swallows[parent.id_in(@nest)].errand is :at_nest(none))
  idle.flat_map(parent => {
    id = parent.id_in(@nest)
    if meadow.is_brooding(id) { return birds.brooding_wings(@rim, @scale, time + F32(id)) }
    birds.perched(@perch(parent), @scale * 0.62, facing(parent), time + F32(id))
  })
}

fn Mount.perch(self, parent: Parent) -> Vec2 { @rim + vec2(parent.side * 0.87, 0) * @scale }

// Each looks in toward the other's end.
fn facing(parent: Parent) -> F32 { -parent.side }

// A parent hovers over the chick that it's feeding.
fn Mount.visitors(self, meadow: Meadow, time: F32) -> List<Bird> {
  Parent.all.filter_map(parent => {
    id = parent.id_in(@nest)
    :at_nest(some(seat)) = meadow.swallows[id].errand else return none

    // In the lens, it leans out from the middle, which leaves room for its wings and tail.
    side = if @is_in_lens { F32(1).copysign(seat_offset(seat)) } else { facing(parent) }
    toward_chick = vec2(side * 0.8, 0.6)
    Bird {
      at: @rim + (vec2(seat_offset(seat), -0.3) - toward_chick * 0.45) * @scale,
      forward: toward_chick * (@scale * 0.85),
      stroke: sin(time * 26 + F32(id)),
      load: F32(meadow.insects.beaks[id]),
    }
  })
}
