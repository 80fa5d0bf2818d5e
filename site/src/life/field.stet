// The meadow's shape, its patches of grass, and where the barns stand.
import shading { Vec2, vec2 }
import ../rules/colony { BarnId, barn_count }
import ../rules/food_chain { PatchId, patches_across }

// The meadow takes the window's shape, but always has this many square meters.
const area: F32 = 7600

// Where each barn stands, as a share of the meadow's width and depth.
const barn_sites: [Vec2; barn_count] = [vec2(0.1, 0.76), vec2(0.4, 0.1), vec2(0.9, 0.42)]

// (0, 0) is the far left corner.
pub data Field { size: Vec2 }

// `aspect` is its width over its depth.
pub fn Field.new(aspect: F32) -> Field { Field { size: vec2(aspect, 1) * (area / aspect).sqrt() } }

// The nearest place that's at least `margin` from every edge.
pub fn Field.confine(self, place: Vec2, margin: F32) -> Vec2 {
  place.min(@size - margin).max(vec2(margin, margin))
}

// Past an edge, this is the nearest patch.
pub fn Field.patch_at(self, place: Vec2) -> PatchId {
  cell = place / @size * F32(patches_across)
  row = cell.y.floor().to_int_clamped(0, patches_across - 1)
  row * patches_across + cell.x.floor().to_int_clamped(0, patches_across - 1)
}

pub fn Field.middle_of(self, patch: PatchId) -> Vec2 {
  cell = vec2(F32(patch % patches_across), F32(patch / patches_across))
  (cell + 0.5) / F32(patches_across) * @size
}

// A barn stands in a round yard, which the horse keeps out of.
pub const yard_radius: F32 = 8.5

// There's always room to ride between a yard and the edge, so the horse can't be cornered.
pub fn Field.yard(self, barn: BarnId) -> Vec2 {
  @confine(barn_sites[barn] * @size, yard_radius + 3)
}

pub fn Field.door(self, barn: BarnId) -> Vec2 { @yard(barn) + vec2(0, 3) }

pub fn Field.outside_yards(self, place: Vec2) -> Vec2 {
  for barn in 0..barn_count {
    offset = place - @yard(barn)
    if offset.length() < yard_radius {
      return @yard(barn) + (offset.normalize() else vec2(0, 1)) * yard_radius
    }
  }

  place
}

// The nearest place that a horse can be led to.
pub fn Field.within_reach(self, place: Vec2) -> Vec2 { @outside_yards(@confine(place, 3)) }
