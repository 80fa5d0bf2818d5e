// Long grass, with poppies and daisies in it. No blade is stored, since its number says where it
// grows and what it's like. They're numbered from the far edge to the near one.
import gpu
import graphics { Grid, RenderPass, Texture }
import shading { Rgb, Rgba, Vec2, Vec4, mix, noise, random, sin, smoothstep, srgb, vec2 }
import ../life/insects { natural_stock }
import ../life/meadow { Meadow }
import ../rules/food_chain { patch_count, patches_across }
import ./stage { Stage, coverage, ground_at, project }
import ./strokes { outside_oval }

const blade_count = 38_000
const joints_per_blade = 3
const vertices_per_blade = joints_per_blade * 2 + 2

type BladeNumber = Int where 0 <= it <= blade_count

// The grass grows a little past the meadow's edges, so that none shows bare.
const overhang: F32 = 1.04

const bruised = srgb(0x94822e)
const thatch = srgb(0xb8872a)
const gold = srgb(0xe0aa3c)
const russet = srgb(0xdb9636)
const seed_head = srgb(0xf2cd6c)
const poppy = srgb(0xe2452a)
const daisy = srgb(0xfff6e0)

// `lean` is how far its tip is pushed aside, as a share of its length. `head` has the half width
// and the half length of the seeds or the flower at its tip.
data Blade { root: Vec2, length: F32, lean: F32, head: Vec2, color: Rgb, head_color: Rgb }

// A place on a blade. `from_tip` is across the blade and then down it, in meters.
data Spot { from_tip: Vec2, at: Vec2, along: F32, head: Vec2, color: Rgb, head_color: Rgb }

// The state of the grass in one frame. `spent` is the share of each patch's insects that are gone.
// Spent grass looks trodden, which shows the rider where there's nothing left to stir up.
pub type Sward { spent: Grid<F32>, shadows: Texture }

pub fn Sward.new(meadow: Meadow, shadows: Texture) -> Sward {
  // Grass would twitch if it were judged by insects that are only passing through.
  residents = meadow.creepers.residents(meadow.insects)
  var spent = Grid.filled(patches_across, patches_across, F32(0))
  spent.cells = gpu.Buffer.of(List.filled_by(patch_count, patch => {
    usual = natural_stock(meadow.field, patch)
    if usual == 0 { 1 } else { F32(max(usual - residents[patch], 0)) / F32(usual) }
  }))

  Sward { spent, shadows }
}

fn Sward.trodden(self, ground: Vec2, stage: Stage) -> F32 {
  smoothstep(0.04, 0.55, @spent.sample(ground / stage.field.size, mix))
}

// Shadows fall on top of the grass, which is a little above the ground.
fn Sward.exposure(self, at: Vec2, stage: Stage) -> F32 {
  1 - @shadows.sample(stage.in_window(at + vec2(0, 0.8))).r * 0.9
}

// What shows between the blades.
pub fn Sward.ground_color(self, at: Vec2, stage: Stage) -> Rgb {
  straw = thatch.mix(gold, noise(at * vec2(2.5, 0.5)) * 0.5)
  color = straw.mix(bruised, @trodden(ground_at(at), stage) * 0.6)
  stage.light_on(color, @exposure(at, stage), at)
}

// Draws the blades whose roots are from `far` to `near` meters into the meadow.
// They are all one strip of triangles, which is much quicker than an instance for each. A
// blade's first and last corners are given twice, so the triangles between blades have no area.
pub fn Sward.draw(self, edit pass: RenderPass, far: F32, near: F32, stage: Stage) {
  first = blades_behind(far, stage)
  pass.draw(
    :triangle_strip,
    max(blades_behind(near, stage) - first, 0) * vertices_per_blade,
    1,
    :alpha,
    (vertex, _) => {
      corner = (vertex % vertices_per_blade - 1).clamp(0, joints_per_blade * 2 - 1)
      @trample(Blade.new(first + vertex / vertices_per_blade, stage), stage).corner(corner, stage)
    },
    (_, spot, _) => spot.paint(@exposure(spot.at, stage), stage),
  )
}

fn blades_behind(depth: F32, stage: Stage) -> BladeNumber {
  (depth / overhang / stage.field.size.y * F32(blade_count)).to_int_clamped(0, blade_count)
}

// The grass parts around the horse's legs, and lies low in its wake and in the barnyards.
fn Sward.trample(self, blade: Blade, stage: Stage) -> Blade {
  from_horse = blade.root - stage.horse_at
  (parted, trodden) = (smoothstep(4.5, 1.5, from_horse.length()), @trodden(blade.root, stage))
  Blade {
    ..blade,
    length: blade.length * (1 - max(parted, trodden) * 0.4),
    lean: blade.lean * (1 + trodden * 2) + parted * from_horse.x * 0.4,
    color: blade.color.mix(bruised, trodden * 0.6),
    head_color: blade.head_color.mix(bruised, trodden * 0.55),
  }
}

fn Blade.new(number: Int, stage: Stage) -> Blade {
  nearness = F32(number) / F32(blade_count)
  root = vec2(random(number) * overhang - 0.03, nearness * overhang) * stage.field.size
  (vigor, tint) = (random(number +% 100_000), random(number +% 200_000))

  // Gusts run across the meadow as waves, and grass that's bent over catches more of the light.
  gust = smoothstep(0.3, 0.85, noise(root * vec2(0.07, 0.1) - vec2(0.27, 0.06) * stage.time))
  tussock = noise(root * 0.45)
  flutter = sin(stage.time * (1.4 + vigor) + root.x * 0.5 + tint * 3) * 0.06
  ripeness = smoothstep(0.4, 0.9, noise(root * 0.05 + 17) * 0.8 + tint * 0.25)
  brightness = 0.78 + tint * 0.16 + tussock * 0.16 + gust * 0.2
  color = gold.mix(russet, ripeness) * brightness

  Blade {
    root,
    length: (1.1 + vigor * 0.8 + tussock * 0.6) * mix(0.75, 1.25, nearness),
    lean: gust * 0.5 + flutter + (tint - 0.5) * 0.35 + (tussock - 0.5) * 0.3,
    head: vec2(0.04 + vigor * 0.035, 0.3),
    color,
    head_color: color.mix(seed_head * brightness, 0.25 + vigor * 0.5),
  }.in_flower(random(number +% 300_000))
}

// Flowers grow in drifts, where a blade with enough luck is one.
fn Blade.in_flower(self, luck: F32) -> Blade {
  drift = noise(@root * 0.075 + 5)
  if luck < smoothstep(0.6, 0.9, drift) * 0.05 {
    return Blade { ..self, length: @length * 1.2, head: vec2(0.22, 0.17), head_color: poppy }
  }

  if luck < smoothstep(0.3, 0.05, drift) * 0.03 {
    return Blade { ..self, length: @length * 1.15, head: vec2(0.19, 0.11), head_color: daisy }
  }

  self
}

// The corners go up the blade in pairs, left and right.
fn Blade.corner(self, corner: Int, stage: Stage) -> (Vec4, Spot) {
  along = F32(corner / 2) / F32(joints_per_blade - 1)
  across = (F32(corner % 2) * 2 - 1) * (@head.x + stage.pixel)
  stalk = vec2(@lean * along, -1).normalize_or_zero() * (along * @length)
  sideways = vec2(1, @lean * along * 1.5).normalize_or_zero()
  at = project(@root, 0) + stalk + sideways * across
  spot = Spot {
    from_tip: vec2(across, (1 - along) * @length),
    at,
    along,
    head: @head,
    color: thatch.mix(@color, 0.3 + along * 0.8),
    head_color: @head_color,
  }

  (stage.view.project(at), spot)
}

fn Spot.paint(self, exposure: F32, stage: Stage) -> Rgba {
  stem = coverage(@from_tip.x.abs() - 0.035, stage.pixel) * smoothstep(0, 0.25, @along)
  head = coverage(outside_oval(@from_tip - vec2(0, @head.y), @head), stage.pixel)
  stage.light_on(@color.mix(@head_color, head), exposure, @at).with_alpha(max(stem, head))
}
