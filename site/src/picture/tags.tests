import shading { direction }
import ../life/flight
import ../life/horse { Horse }
import ../life/swallow { Swallow }
import ../viewer { lens_in, window_sizes }

// Where a bird is from the horse, up to 13 m each way.
data Escort { x: i8, y: i8, is_called: Bool }

fn Escort.offset(self) -> Vec2 { vec2(F32(@x), F32(@y)) / 10 }

test "wherever horse and birds are, the tags are off it and the lens, in view, and by their marks" (
  window: u8,
  turn: u8,
  escorts: [Escort; 2],
) {
  (width, height) = window_sizes[window % 14]
  layout = stage.Layout(F32(width) / F32(height), 30 / F32(height))
  (field, view, birds) = (layout.field, layout.view(), Meadow(layout.field, 1).swallows)
  size = vec2(2.4, 1.3) * (F32(width) * 0.011).clamp(11.52, 16) * view.size.x / F32(width)
  lens = lens_in(view.size)
  for k in 0..21 * 21 {
    at = field.confine(vec2(F32(k % 21), F32(k / 21)) / 20 * field.size, 1)
    horse = rider.in_frame(Horse { at, heading: direction(F32(turn) / 40) }, field)
    pair = List.filled_by(2, id => Swallow {
      ..birds[id],
      flight: flight.Flight { ..birds[id].flight, at: at + escorts[id].offset() },
      errand: if escorts[id].is_called { :with_horse } else { :searching },
    })

    tags = lay_out(pair.map(bird => Mark(bird, horse, view)), rider.area(horse), view, size)
    expect tags.map(tag => tag.parent) == [:mother, :father]
    for id, tag in tags {
      area = tag.area
      expect not area.overlaps(rider.area(horse))
      expect area.gap_to(view.top_left + lens.center) > lens.radius
      expect area.top_left.max(view.top_left).min(view.top_left + view.size * vec2(1, 0.761) - size)
        == area.top_left
      mark = Mark(pair[id], horse, view).center
      expect 0 < area.gap_to(mark) < 16
        or field.confine(pair[id].flight.at, 9) != pair[id].flight.at
    }
  }
}

test "a called pair's marks and tags are whole and apart, whichever way the horse trots" {
  (view, heading) = (stage.Layout(1.6, 0).view(), direction(F32(each(0..48)) / 48 * 6.283))
  meadow = Meadow(stage.Layout(1.6, 0).field, 1)
  horse = Horse { at: meadow.field.size / 2, heading }
  pair = [(0, F32(-5)), (1, 5)][..].map(((id, side)) => Swallow {
    ..meadow.swallows[id],
    flight: flight.Flight {
      ..meadow.swallows[id].flight,
      at: horse.at + vec2(1, side).rotate(heading),
    },
    height: 1,
    errand: :with_horse,
  })

  // A tag is this many meters on a phone.
  marked = pair.map(bird => Mark(bird, horse, view))
  [hers, his] = lay_out(marked, rider.area(horse), view, vec2(5, 2.7)) else panic("one has no tag")
  expect not hers.area.overlaps(his.area)
  for mark in marked.map(one => one.center) {
    expect rider.drawn(horse).all(stroke => stroke.outside(mark) > 1)
    expect [hers, his].all(tag => tag.area.gap_to(mark) > 1)
  }
}
