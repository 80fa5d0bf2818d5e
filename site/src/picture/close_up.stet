// The nest that's being watched: a large picture of it, a mark on each of its parents, and a
// diagram of what they're thinking, drawn around them as they fly.
import gpu
import graphics { Frame, RenderPass, Texture }
import shading { Camera2d, Quad, Vec2, smoothstep, srgb, vec2 }
import ../life/horse { Horse }
import ../life/meadow { Meadow }
import ../life/swallow { Swallow }
import ../rules/colony { NestId, parents_of }
import ./lofts
import ./marks { Mark, mark_radius }
import ./nests { Mount }
import ./rider
import ./rings { Ring, chalk }
import ./stage { Area, Stage, coverage, near_right_corner }

const backdrop = srgb(0x8a6846)

// As a share of the window's height. The page's styles leave this much room for it.
const lens_radius: F32 = 0.1

// Marks and tags keep this many meters from the middle of its rim.
const lens_margin: F32 = 0.5

// The tag of a bird on the wing. `corner` says which of its mark's it's on, as (-1, -1) does for
// the top left.
data Tag { area: Area, corner: Vec2 }

fn Tag.new(mark: Vec2, corner: Vec2, size: Vec2) -> Tag {
  foot = mark + corner * 0.7 * mark_radius
  Tag { area: Area { top_left: foot.min(foot + corner * size), size }, corner }
}

fn Tag.at(self, top_left: Vec2) -> Tag { Tag { ..self, area: Area { ..@area, top_left } } }

// It's moved as far as it takes to be on the meadow or the sky, and off the lens.
fn Tag.in_picture(self, view: Camera2d) -> Tag {
  (size, gap) = (@area.size, vec2(@area.size.x / 6, 0))
  limit = vec2(right_limit(@area.top_left.y + size.y, view), near_right_corner(view).y)
  @at(@area.top_left.min(limit - size - gap).max(view.top_left + gap))
}

// A tag that would lie on the horse takes another corner of its mark, or else the nearest free
// place beside the horse or above the rider. It keeps off the bird in its mark, and the `other`
// tag.
fn Tag.off_horse(self, mark: Vec2, horse: Area, other: Area?, view: Camera2d) -> Tag {
  if not @area.overlaps(horse) { return self }
  (size, at) = (@area.size, @area.top_left)
  corners = [vec2(-1, 1), vec2(1, -1), vec2(-1, -1)].map(flip => Tag(mark, @corner * flip, size))
  clearance = size.y * 0.15
  around = [
    Tag { ..self, corner: vec2(-1, -1) }.at(vec2(horse.top_left.x - size.x - clearance, at.y)),
    Tag { ..self, corner: vec2(1, -1) }.at(vec2(horse.top_left.x + horse.size.x + clearance, at.y)),
    @at(vec2(at.x, horse.top_left.y - size.y - clearance)),
  ]

  free = (corners[..] + around).map(tag => tag.in_picture(view)).filter(tag => {
    not tag.area.overlaps(horse) and other?.overlaps(tag.area) != true and tag.area.gap_to(mark) > 1
  })

  // There's always room in the sky.
  free.min_by(tag => max(tag.area.gap_to(mark), mark_radius))
    else @at(vec2(at.x, horse.top_left.y - (size.y + clearance) * 2)).in_picture(view)
}

// Where the page pins a tag that says "She" or "He", from (0, 0) to (1, 1) across the window. `at`
// is its top left corner on the wing, and its middle in the lens.
pub data TagPlace { at: Vec2, leans_left: Bool, hangs: Bool, is_in_lens: Bool }

// Hers usually leans left and his right, so that both can be read when the birds are together. In
// the lens they're on the nest's wall, where they hide no bird. `tag_size` is the share of the
// window that one on the wing takes up.
pub fn tag_places(nest: NestId, meadow: Meadow, view: Camera2d, tag_size: Vec2) -> List<TagPlace> {
  pair = parents_of(nest).map(parent => meadow.swallows[parent])
  (center, radius) = lens(view)
  tags = flying_tags(pair, rider.shown(meadow), view, tag_size * view.size)
  List.filled_by(2, k => {
    corner = tags[k]?.corner else vec2(F32(k * 2 - 1), -1)
    at = tags[k]?.area.top_left else (center + vec2(corner.x * 0.36, 0.5) * radius)
    TagPlace {
      at: (at - view.top_left) / view.size,
      leans_left: corner.x < 0,
      hangs: corner.y > 0,
      is_in_lens: tags[k] is none,
    }
  })
}

// There's none for a bird that's at the nest.
fn flying_tags(pair: [Swallow], horse: Horse, view: Camera2d, size: Vec2) -> List<Tag?> {
  marked = pair.map(bird => Mark(bird, horse, view))
  are_swapped = pair[0].flight.at.x > pair[1].flight.at.x
    and pair.all(bird => bird.errand is not :at_nest(_))
    and marked.any(mark => mark.waits_at_lens)
  var tags: List<Tag?> = List.filled_by(2, k => {
    if pair[k].errand is :at_nest(_) { return none }
    leans_left = (k == 0) != are_swapped
    Tag(marked[k].center, vec2(if leans_left { -1 } else { 1 }, -1), size).in_picture(view)
  })

  for k in 0..2 {
    tags[k] = tags[k]?.off_horse(marked[k].center, rider.area(horse), tags[1 - k]?.area, view)
  }

  tags
}

// Its center and its radius. It's in the meadow's near right corner.
pub fn lens(view: Camera2d) -> (Vec2, F32) {
  radius = lens_radius * view.size.y
  (near_right_corner(view) - radius * 1.12, radius)
}

// Something that reaches this far each way from `at`, and would lie on the lens, is lifted to above
// the rim, since the caption is on the left. Past the top it stays level, or a tag could lean back
// over the rim.
pub fn lift_over_lens(at: Vec2, reach: F32, view: Camera2d) -> Vec2 {
  (center, radius) = lens(view)
  rise = half_chord(radius + lens_margin + reach, max(center.x - at.x, 0)) else return at
  vec2(at.x, min(at.y, center.y - rise))
}

// Something that comes down this far has to end at the lens if it's beside that, or else at the
// window's edge.
pub fn right_limit(bottom: F32, view: Camera2d) -> F32 {
  (center, radius) = lens(view)
  half_chord(radius + lens_margin, max(center.y - bottom, 0)).map(half => center.x - half)
    else near_right_corner(view).x
}

// Half of what a circle covers of a line that's `offset` from its center, if the two meet.
fn half_chord(radius: F32, offset: F32) -> F32? {
  if offset < radius { (radius * radius - offset * offset).sqrt() } else { none }
}

fn in_lens(nest: NestId, view: Camera2d) -> Mount {
  (center, radius) = lens(view)
  Mount { nest, rim: center + vec2(0, radius * 0.2), scale: radius * 0.76, is_in_lens: true }
}

// The nest is drawn apart, on a square that's then cut round, so that nothing can cross the rim.
pub fn render_lens(edit frame: Frame, nest: NestId, meadow: Meadow, stage: Stage) -> Texture {
  (center, radius) = lens(stage.view)

  // It has twice the window's pixels each way, since the two don't line up.
  side = (radius * 4 / stage.pixel).to_int_clamped(1, 2048)
  frame.render_to_texture(side, side, backdrop.opaque(), (edit pass) => {
    pass.camera = Camera2d { top_left: center - radius, size: vec2(radius, radius) * 2 }
    pass.fill(pixel => backdrop * (1 - smoothstep(0.2, 1.1, (pixel.uv * 2 - 1).length()) * 0.65))
    nests.draw(edit pass, [in_lens(nest, stage.view)], meadow, stage)
  })
}

pub fn draw_lens(edit pass: RenderPass, nest: NestId, picture: Texture, stage: Stage) {
  (center, radius) = lens(stage.view)
  pass.draw_quads(
    gpu.Buffer.of([center]),
    :alpha,
    middle => Quad.square(middle, radius),
    (pixel, middle) => picture.sample(pixel.uv)
      .rgb()
      .with_alpha(coverage((pixel.position_2d() - middle).length() - radius, stage.pixel)),
  )

  in_loft = lofts.mount_of(nest, stage.view)
  rims = [
    Ring { center, radii: vec2(radius, radius), color: chalk, half_width: 0.2 },
    Ring { center: in_loft.rim, radii: vec2(1.15, 0.85) * in_loft.scale, color: chalk },
  ]

  rings.draw(edit pass, rims, stage)
}
