test "a closer framing makes the actors larger, and keeps the largest cast inside the frame" {
  expect lens(:wide, true).size < lens(:medium, true).size < lens(:close, true).size
  for shot in Shot.all {
    expect F64(shot.cast.size) * lens(shot.framing, shot.setup.is_indoors).spacing <= 440.0
  }
}
