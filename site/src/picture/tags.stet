// Where the tags that say "She" and "He" go. The page writes them over the picture.
import shading { Camera2d, Vec2, vec2 }
import ../life/meadow { Meadow }
import ../rules/colony { NestId, Parent }
import ./close_up
import ./marks { Mark, mark_radius, marks_of }
import ./rider
import ./stage { Area, near_right_corner, point_in_window }

// Which corner of its mark a tag is on. One that doesn't hang stands above the mark.
pub data Corner { leans_left: Bool, hangs: Bool = false }

// These points run from (0, 0) to (1, 1) across the window.
pub type TagPlace = on_the_wing(top_left: Vec2, corner: Corner) | in_lens(middle: Vec2)

pub data Tag { key parent: Parent, place: TagPlace }

// `tag_size` is the share of the window that a tag on the wing takes up. In the lens they're on
// the nest's wall, where they hide no bird.
pub fn tags_of(nest: NestId, meadow: Meadow, view: Camera2d, tag_size: Vec2) -> List<Tag> {
  horse = rider.area(rider.shown(meadow))
  flying = lay_out(marks_of(nest, meadow, view), horse, view, tag_size * view.size)
  (center, radius) = close_up.lens(view)
  Parent.all.map(parent => {
    place: TagPlace = if flying.first_where(tag => tag.parent == parent) is some(tag) {
      :on_the_wing(point_in_window(tag.area.top_left, view), tag.corner)
    } else {
      :in_lens(point_in_window(center + vec2(parent.side * 0.36, 0.5) * radius, view))
    }

    Tag { parent, place }
  })
}

// ## On the wing

// `mark` is the center of its bird's mark. That and `area` are in the picture's meters.
data FlyingTag { parent: Parent, mark: Vec2, corner: Corner, area: Area }

// Hers usually leans left and his right, so that both can be read when the birds are together.
fn lay_out(marks: [Mark], horse: Area, view: Camera2d, size: Vec2) -> List<FlyingTag> {
  on_the_left: Parent = if are_swapped(marks) { :father } else { :mother }
  var tags = marks.map(mark => {
    corner = Corner { leans_left: mark.parent() == on_the_left }
    FlyingTag(mark.parent(), mark.center, corner, size).in_picture(view)
  })

  for k in 0..tags.size {
    mates_tag = tags.first_where(other => other.parent != tags[k].parent)?.area
    tags[k] = tags[k].off_horse(horse, mates_tag, view)
  }

  tags
}

// Marks that wait at the lens are side by side, where a tag that leaned inward would hide the
// other.
fn are_swapped(marks: [Mark]) -> Bool {
  [hers, his] = marks else return false
  hers.bird.flight.at.x > his.bird.flight.at.x and (hers.waits_at_lens or his.waits_at_lens)
}

fn FlyingTag.new(parent: Parent, mark: Vec2, corner: Corner, size: Vec2) -> FlyingTag {
  outward = vec2(if corner.leans_left { -1 } else { 1 }, if corner.hangs { 1 } else { -1 })
  foot = mark + outward * 0.7 * mark_radius
  FlyingTag { parent, mark, corner, area: Area { top_left: foot.min(foot + outward * size), size } }
}

fn FlyingTag.moved_to(self, top_left: Vec2) -> FlyingTag {
  FlyingTag { ..self, area: Area { ..@area, top_left } }
}

// It's moved as far as it takes to be on the meadow or the sky, and off the lens.
fn FlyingTag.in_picture(self, view: Camera2d) -> FlyingTag {
  (size, gap) = (@area.size, vec2(@area.size.x / 6, 0))
  limit = vec2(close_up.right_limit(@area.top_left.y + size.y, view), near_right_corner(view).y)
  @moved_to(@area.top_left.min(limit - size - gap).max(view.top_left + gap))
}

// A tag that would lie on the horse takes another corner of its mark, or else the nearest free
// place beside the horse or above the rider. It keeps off the bird in its mark, and off its mate's
// tag.
fn FlyingTag.off_horse(self, horse: Area, mates_tag: Area?, view: Camera2d) -> FlyingTag {
  if not @area.overlaps(horse) { return self }
  (size, at) = (@area.size, @area.top_left)
  corners = @corner.others().map(corner => FlyingTag(@parent, @mark, corner, size))
  clearance = size.y * 0.15
  around = [
    @beside_horse(horse.top_left.x - size.x - clearance, Corner { leans_left: true }),
    @beside_horse(horse.top_left.x + horse.size.x + clearance, Corner { leans_left: false }),
    @moved_to(vec2(at.x, horse.top_left.y - size.y - clearance)),
  ]

  free = (corners[..] + around).map(tag => tag.in_picture(view)).filter(tag => {
    not tag.area.overlaps(horse)
      and mates_tag?.overlaps(tag.area) != true
      and tag.area.gap_to(@mark) > 1
  })

  // There's always room in the sky.
  free.min_by(tag => max(tag.area.gap_to(@mark), mark_radius))
    else @moved_to(vec2(at.x, horse.top_left.y - (size.y + clearance) * 2)).in_picture(view)
}

fn FlyingTag.beside_horse(self, left: F32, corner: Corner) -> FlyingTag {
  FlyingTag { ..self, corner }.moved_to(vec2(left, @area.top_left.y))
}

// Of those that are free, a tag takes the first.
fn Corner.others(self) -> [Corner; 3] {
  [
    Corner { leans_left: not @leans_left, hangs: @hangs },
    Corner { leans_left: @leans_left, hangs: not @hangs },
    Corner { leans_left: not @leans_left, hangs: not @hangs },
  ]
}
