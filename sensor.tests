test "equal scans add up, and any change starts the count again" {
  var sensor = Sensor.new(0b01, 1s)
  sensor.read(0b01, 10ms)
  sensor.read(0b01, 20ms)
  expect sensor.still_for == 30ms
  sensor.read(0b11, 10ms)
  sensor.read(0b01, 10ms)
  expect sensor.still_for == 0s and sensor.scan == 0b01
}

test "a gap between different scans isn't stillness" {
  var sensor = Sensor.new(0b01, 1s)
  sensor.read(0b10, 1h)
  expect sensor.still_for == 0s
}

test "the count never wraps around" {
  var sensor = Sensor.new(0, 1s)
  century = 24h * 36_525
  for _ in 0..1000 { sensor.read(0, century) }
  expect sensor.still_for > century
}
