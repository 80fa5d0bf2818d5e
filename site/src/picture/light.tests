import shading { white }

test "the light never jumps, even from one day to the next, and the night is dim but not black" {
  greens = List.filled_by(601, second => Light(F32(second % 600)).on(white, 1).g)
  for k in 1..greens.size { expect (greens[k] - greens[k - 1]).abs() < 0.05 }
  expect 0.1 < greens[570] < greens[200] / 4
}
