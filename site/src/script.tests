expect Shot.all.size == 30
expect Scene.kite.essentials().map(shot => shot.slate()) == ["2A", "2B", "2D"]

test "every scene has both essential and optional shots" {
  for scene in Scene.all { expect 2 <= scene.essentials().size < scene.shots().size }
}

test "a shot is slated with its scene, and is indoors just when that scene is lamplit" {
  for shot in Shot.all {
    expect shot.slate().starts_with("{shot.scene.number}")
    expect shot.scene.lights.all(light => (light == :lamp) == shot.setup.is_indoors)
  }
}

test "facing the other way means relighting, and going through the door takes longer still" {
  expect Setup.all.map(to => changeover(:sea, to).minutes) == [4, 14, 18, 18]
  expect Setup.all.map(to => changeover(:stove, to)) == [:move_out, :move_out, :relight, :reframe]
}
