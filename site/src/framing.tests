test "any window shows the whole street, unstretched" (width: u16, height: u16) {
  (across, down) = (F64(width) + 1.0, F64(height) + 1.0)
  camera = fit(across, down)
  bottom_right = camera.top_left + camera.size
  expect camera.top_left.x < 0.0 and camera.top_left.y < -45.0
  expect bottom_right.x > 144.0 and bottom_right.y > 38.0
  expect (F64(camera.size.x / camera.size.y) / (across / down) - 1.0).abs() < 1e-4
}

test "at twice the size, the window's corner is halfway to its middle" {
  expect (place_at(0.0, 0.0, 790.0, 450.0, Zoom()) - point(-7.0, -49.0)).length() < 0.001
  expect (place_at(0.0, 0.0, 790.0, 450.0, Zoom(2.0)) - point(32.5, -26.5)).length() < 0.001
}
