// Which pointer has the reins, when several fingers are on the picture at once.

// A `free` pointer went down on a nest, and may still be dragged out to lead the horse. A `barred`
// one has been down while another had the reins, and can't have them until it has lifted.
type Role = free | leading | barred

pub type Pointers { down: Map<Int, Role> = Map() }
  // Only one has the reins, and none of the others can inherit them.
  claim every id, role in @down {
    every other, other_role in @down { role != :leading or other == id or other_role == :barred }
  }

pub fn Pointers.new() -> Pointers { Pointers {} }

pub fn Pointers.are_any_down(self) -> Bool { not @down.is_empty() }

pub fn Pointers.has_reins(self, id: Int) -> Bool { @down.get(id) == :leading }

pub fn Pointers.are_reins_held(self) -> Bool { @down.any((_, role) => role == :leading) }

pub fn Pointers.press(edit self, id: Int) {
  claim every other: Int { @has_reins(other) == (old self).has_reins(other) }
  claim every other, role in old @down { @down.get(other) == role }

  if not @down.has(id) {
    @down[id] = if @are_reins_held() { :barred } else { :free }
  }
}

// Call this whenever a pointer is over the meadow.
pub fn Pointers.offer_reins(edit self, id: Int) {
  claim @has_reins(id) == ((old @down).get(id) is some(:free) | some(:leading))
  claim if (old self).are_reins_held() or not @has_reins(id) { identical(self, old self) }

  if @down.get(id) != :free { return }
  for other, edit role in @down {
    role = if other == id { :leading } else { :barred }
  }
}

pub fn Pointers.lift(edit self, id: Int) {
  claim every other: Int {
    @has_reins(other) == (other != id and (old self).has_reins(other))
  }

  claim every other, role in old @down { other == id or @down.get(other) == role }

  _ = @down.swap_remove(id)
}
