test "any window shows the whole street, unstretched" (width: u16, height: u16) {
  (across, down) = (F64(width) + 1.0, F64(height) + 1.0)
  camera = fit(across, down)
  bottom_right = camera.top_left + camera.size
  expect camera.top_left.x < 0.0 and camera.top_left.y < -45.0
  expect bottom_right.x > 144.0 and bottom_right.y > 38.0
  expect (F64(camera.size.x / camera.size.y) / (across / down) - 1.0).abs() < 1e-4
}
