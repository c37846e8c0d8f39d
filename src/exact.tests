expect whole(0).text() == "0"
expect whole(-3).text() == "-3"
expect whole(128).divided_by(24).text() == "16/3"
expect whole(1).divided_by(12).plus(whole(-1).divided_by(40)).text() == "7/120"

test "a fraction is written in lowest terms" (numerator: i16) {
  denominator = each(8, 12, 16, 24, 40)
  common = Int(numerator).gcd(denominator)
  (top, bottom) = (numerator / common, denominator / common)
  expected = if bottom == 1 { "{top}" } else { "{top}/{bottom}" }
  expect whole(numerator).divided_by(denominator).text() == expected
}

test "nothing is lost in 49 divisions by any tooth count" {
  teeth = each(8, 12, 16, 24, 40)
  var fraction = whole(1)
  for _ in 0..49 { fraction = fraction.divided_by(teeth) }
  for _ in 0..49 { fraction = fraction.times(teeth) }
  expect fraction.text() == "1"
}

test "a mixed number has only the parts that it needs" {
  thirds: List<Int> = [0, 2, 6, 16, -16]
  expect thirds.map(n => whole(n).divided_by(3).mixed_text())
    == ["0", "2/3", "2", "5 1/3", "-5 1/3"]
}
