test "a closer framing makes the actors larger, and keeps the largest cast inside the frame" {
  expect lens(:wide).size < lens(:medium).size < lens(:close).size
  for shot in Shot.all {
    expect F64(shot.cast.size) * lens(shot.framing).spacing <= 440.0
  }
}
