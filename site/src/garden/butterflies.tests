import ../spectrum { Hue }

test "only the blue butterflies leave a golden garden for a blue pot" {
  (lure, warm_hues) = (Lure { at: vec2(0, 20), light: rgb(0, 0.1, 0.6) }, Hue.all[..8])
  var soaked = Beds(), swarm = hatch()
  for step in 0..20 * stage.steps_per_second {
    for hue in warm_hues { soaked.soak(0, hue, false) }
    soaked.step()
    for edit butterfly in swarm { butterfly.fly([lure], soaked, F32(step) * step_seconds) }
  }

  for butterfly in swarm {
    expect ((butterfly.at - lure.at).length() < 20) == (butterfly.pigment.b > 1)
  }
}
