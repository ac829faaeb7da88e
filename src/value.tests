test "headings are compared the short way round" {
  expect Scale.compass.distance(359, 1) == 2 and Scale.compass.distance(1, 359) == 2
  expect Scale.compass.distance(0, 360) == 0
  expect Scale.compass.distance(90, 270) == 180
  expect Scale.compass.distance(359.999999, 0) == 0.000001
}

test "other values don't wrap" {
  expect Scale.linear.distance(359, 1) == 358
  expect Scale.linear.distance(-1_000_000_000, 1_000_000_000) == 2_000_000_000
}

test "a compass has only the values from 0 to 360" {
  expect Scale.compass.allows(0) and Scale.compass.allows(360)
  expect not Scale.compass.allows(-0.000001) and not Scale.compass.allows(360.000001)
}

test "a value is a finite number, rounded to six places" {
  expect parse("-12.5") == -12.5 and parse("1.2e3") == 1200
  expect parse("0.30000000000000004") == 0.3
  expect parse(each("", "nan", "inf", "1e10", "1e400", "12,5")) is none
}

test "no digit of a value is lost" (value: Value) { expect parse(value.text()) == value }

test "an offset takes a heading on round the compass, however large it is" {
  expect Scale.compass.shift(359, 2.5) == 1.5 and Scale.compass.shift(1, -2.5) == 358.5
  expect Scale.compass.shift(0, -0.000001) == 359.999999
  expect Scale.compass.shift(360, 0.000001) == 0.000001
  expect Scale.compass.shift(360, 1_000_000_000) == 280
  expect Scale.compass.shift(0, -1_000_000_000) == 80
}

test "a heading that's still on the compass after its offset is just the sum" {
  expect Scale.compass.shift(359, 1) == 360 and Scale.compass.shift(1, -1) == 0
  expect Scale.compass.shift(360, 0) == 360 and Scale.compass.shift(360, 360) == 0
}

test "an offset is added exactly to any other value, within the range" {
  expect Scale.linear.shift(0.1, 0.2) == 0.3 and Scale.linear.shift(1, -400) == -399
  expect Scale.linear.shift(999_999_999.999998, 0.000001) == 999_999_999.999999
  expect Scale.linear.shift(0, -1_000_000_000) == -1_000_000_000
  expect Scale.linear.shift(1_000_000_000, 0.000001) is none
  expect Scale.linear.shift(-0.000001, -1_000_000_000) is none
}
