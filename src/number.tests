import ./helpers { number }

test "numbers are read exactly" {
  expect number("1234567.50").text() == "1,234,567.50"
  expect number("-.05").text() == "-0.05"
  expect number("+7.").text() == "7"
  expect number("-0.00").text() == "0.00"
  expect number("0.1000000000000000000000001").places == 25
}

test "anything else isn't a number" {
  expect Number.read(each("", ".", "-", "1,5", "1.2.3", "1e3", ".-5", "1 000", "--1", "x")) is none
}

test "a half is rounded away from zero" {
  expect number("1.005").rounded(2).text() == "1.01"
  expect number("-1.005").rounded(2).text() == "-1.01"
  expect number("1.00499999999999999999").rounded(2).text() == "1.00"
  expect number("2.5").rounded(0).text() == "3"
  expect number("-0.004").rounded(2).text() == "0.00"
  expect number("2").rounded(3).text() == "2.000"
}

test "sums and products are exact at any size" {
  expect number("0.1").plus(number("0.25")).text() == "0.35"
  expect number("0.1").minus(number("0.25")).text() == "-0.15"
  expect number("99999999999.99").times(number("-99999999999.99")).text()
    == "-9,999,999,999,998,000,000,000.0001"
}

test "trimming drops the zeros that end the decimals, and no others" {
  expect number("-10.0500").trimmed().text() == "-10.05"
  expect number("100.000").trimmed().text() == "100"
  expect number("0.000").trimmed().text() == "0"
}

test "what's written reads back the same" (units: Int, places: u8) {
  original = Number { units: Integer.from_int(units), places }
  expect Number.read(original.text().replace(",", "")) == original
}
