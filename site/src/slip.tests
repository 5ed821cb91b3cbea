test "a drop in pressure speeds air up far more than water" {
  slip = Slip(0.5, 0.0, 0.0, space.wide_open)
  expect slip.air.velocity(1.0) > 8.0 * slip.water.velocity(1.0) > 0.0
}

test "drag brings the fluids closer, and keeps their momentum" (wet: u8, water: i8, air: i8) {
  share = F64(wet) / 255.0
  slip = Slip(share, F64(water), F64(air), space.wide_open)
  (water_gain, air_gain) = (slip.water.coasting - F64(water), slip.air.coasting - F64(air))
  expect (share * water_gain + (1.0 - share) * air_density * air_gain).abs() < 1e-9
  expect (slip.air.coasting - slip.water.coasting).abs() <= (F64(air) - F64(water)).abs()
}
