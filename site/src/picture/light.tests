import shading { white }

test "the light never jumps, even from one day to the next, and the night is dim but not black" {
  greens = List.filled_by(601, second => Light(F32(second % 600)).on(white, 1).g)
  for k in 1..greens.size { expect (greens[k] - greens[k - 1]).abs() < 0.05 }
  expect 0.1 < greens[570] < greens[200] / 4
}

test "the picture's weather keeps time with the meadow's, on any day" {
  for second in 0..1200 {
    (light, now) = (Light(F32(second % 600) + 0.5), weather.Weather.at(second))
    expect (light.rain > 0) == (now is :rain(_)) and (light.rainbow > 0) == (now is :rainbow(_))
    expect (light.cloud > 0) == (now != :fair)
    if now is :rain(_) { expect light.cloud == 1 and light.on(white, 1).g < 0.85 }
  }
}
