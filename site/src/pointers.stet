// Which pointer has the reins, when several are on the picture at once.

// A `free` pointer went down on a nest, and may still be dragged out to lead the horse. A `barred`
// one has been down while another had the reins, and can't have them until it has lifted.
type Role = free | leading | barred

// `resting_mouse` has clicked Whistle, and hasn't been on the meadow outside the caption since.
pub type Pointers { down: Map<Int, Role> = Map(), pub readonly resting_mouse: Int? = none }
  // Only one has the reins, and none of the others can inherit them.
  claim every id, role in @down {
    every other, other_role in @down { role != :leading or other == id or other_role == :barred }
  }

pub fn Pointers.new() -> Pointers { Pointers {} }

pub fn Pointers.are_any_down(self) -> Bool { not @down.is_empty() }

pub fn Pointers.has_reins(self, id: Int) -> Bool { @down.get(id) == :leading }

pub fn Pointers.are_reins_held(self) -> Bool { @down.any((_, role) => role == :leading) }

pub fn Pointers.press(edit self, id: Int) {
  claim every other: Int { @has_reins(other) == (old self).has_reins(other) }
  claim every other, role in old @down { @down.get(other) == role }

  if not @down.has(id) {
    @down[id] = if @are_reins_held() { :barred } else { :free }
  }
}

// Call this whenever a pointer is over the meadow.
pub fn Pointers.offer_reins(edit self, id: Int) {
  claim @has_reins(id) == ((old @down).get(id) is some(:free) | some(:leading))
  claim if (old self).are_reins_held() or not @has_reins(id) { identical(self, old self) }

  if @down.get(id) != :free { return }
  for other, edit role in @down {
    role = if other == id { :leading } else { :barred }
  }
}

pub fn Pointers.lift(edit self, id: Int) {
  claim every other: Int {
    @has_reins(other) == (other != id and (old self).has_reins(other))
  }

  claim every other, role in old @down { other == id or @down.get(other) == role }

  _ = @down.swap_remove(id)
}

pub fn Pointers.rest(edit self, mouse: Int) {
  claim @resting_mouse == mouse and identical(@down, old @down)

  @resting_mouse = mouse
}

// No other pointer ends a mouse's rest.
pub fn Pointers.end_rest(edit self, id: Int) {
  claim @resting_mouse == (if old @resting_mouse == id { none } else { old @resting_mouse })
  claim identical(@down, old @down)

  if @resting_mouse == id { @resting_mouse = none }
}
