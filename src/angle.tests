test "a heading is the exit minus the pattern, around the circle" {
  expect heading(50 * degree, 20 * degree) == 30 * degree
  expect heading(10 * degree, 350 * degree) == 20 * degree
  expect heading(350 * degree, 10 * degree) == 340 * degree
}

test "the usual ways to write a number are read" {
  expect parse(each("12.5", "+12.5", "012.50", "1.25e1", "125E-1", "372.5", "-347.5")) == 12_500_000
  expect parse(each("0", "-0", "0.", ".0", "360", "-720", "-1.2e-14", "359.9999999")) == 0
  expect parse("1e-05") == 10
}

test "anything else is refused" {
  expect parse(each("", "-", ".", "e5", "1e", "1e1.5", "NA", "nan", "inf", "0x10")) is none
  expect parse(each("1,5", "1.2.3", "--1", "-+1", "1 2", "90°", "1_000")) is none
}

test "a half rounds the same way on both sides of zero" {
  expect parse(each("0.0000005", "-359.9999995")) == 1
  expect parse(each("-0.0000005", "359.9999995")) == 0
  expect parse(each("-0.00000050001", "359.99999949999")) == full_turn - 1
}

test "numbers that a float can't hold lose their turns exactly" {
  expect parse("360000000000000000000000000000045.000001") == 45_000_001
  expect parse(each("1000", "1e3", "1e4", "1e400", "1e9223372036854775807")) == 280 * degree
  expect parse(each("1e-9223372036854775808", "-1e-400")) == 0
}

fn nanodegrees_text(amount: Int) -> Text {
  sign = if amount < 0 { "-" } else { "" }
  "{sign}{amount.abs() / 1_000_000_000}.{(amount.abs() % 1_000_000_000).zero_pad(9)}"
}

test "any number of turns reads as the same angle" (degrees: i16, nanodegrees: i32, turns: i16) {
  amount = Int(degrees) * 1_000_000_000 + nanodegrees
  turned = amount + Int(turns) * 360_000_000_000
  expected = (amount + 500).floor_div(1000).floor_mod(360_000_000)
  expect parse(nanodegrees_text(turned)) == expected
  expect parse("{turned}e-9") == expected
}
