import ./layout

test "the sun can be grabbed until it sets, but never from the ground, indoors or in the dark" {
  dusk = F32(each(0..=50)) / 50
  expect dusk >= sunset or grabs_sun(sun_position(dusk), dusk)
  for x in 100..150 {
    for y in -130..55 {
      at = vec2(F32(x), F32(y))
      expect not (grabs_sun(at, dusk) and (y >= 0 or layout.is_indoors(at) or dusk >= dark))
    }
  }
}
