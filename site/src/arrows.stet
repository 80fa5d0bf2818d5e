// Which arrow key leads the horse. A keyboard only repeats the last key that was pressed, so the
// page has to remember the ones that are down.
import shading { Vec2, vec2 }

pub table Way | direction: Vec2 {
  left        | vec2(-1, 0)
  right       | vec2(1, 0)
  away        | vec2(0, -1)
  nearer      | vec2(0, 1)
}

// `key` names the key itself and not what it means, which Shift changes on a number pad.
data Arrow { key: Text, way: Way }

// These are in the order that they went down.
pub type Arrows { down: List<Arrow> = [] }

pub fn Arrows.new() -> Arrows {
  claim result.leader() is none

  Arrows {}
}

pub fn Arrows.leader(self) -> Way? { @down.last()?.way }

fn Arrows.is_down(self, key: Str) -> Bool { @down.any(arrow => arrow.key == key) }

// A key's repeats change nothing.
pub fn Arrows.press(edit self, key: Str, way: Way) {
  claim if (old self).is_down(key) { identical(self, old self) } else { @leader() == way }
  claim @is_down(key) and every arrow in old @down { @down.has(arrow) }

  if not @is_down(key) { @down.push(Arrow { key, way }) }
}

pub fn Arrows.lift(edit self, key: Str) {
  claim not @is_down(key) and every arrow in @down { (old @down).has(arrow) }
  claim every arrow in old @down { arrow.key == key or @down.has(arrow) }
  claim if (old @down).last() is some(latest) and latest.key != key { @leader() == latest.way }

  @down.retain(arrow => arrow.key != key)
}
