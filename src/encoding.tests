fn decoded(name: Str, bytes: [u8]) -> Decoded { decode(concat(["~V|||||{name}|~T|A|", bytes])) }

test "the declared character set is used, and 850 if there's none" {
  expect decoded("ANSI", [0xf1, 0xb2, 0x80]).text.ends_with("|ñ²€")
  expect decoded(each("850", ""), [0xa4, 0xfd, 0xb5]).text.ends_with("|ñ²Á")
  expect decoded("437", [0xa4, 0xfd, 0xb5]).text.ends_with("|ñ²╡")
}

test "UTF-8 is recognized whatever the file declares" {
  expect decoded(each("ANSI", "850", "UTF-8"), "ñ²€").text.ends_with("|ñ²€")
}

test "a file that declares UTF-8 is read as that, even with a bad byte" {
  expect decoded("UTF-8", [0xc3, 0xb1, 0xff]) == Decoded { text: "~V|||||UTF-8|~T|A|ñ\u{fffd}" }
}

test "an unknown character set is read as ANSI, and named" {
  expect decoded("KOI8", [0xf1]) == Decoded { text: "~V|||||KOI8|~T|A|ñ", unknown_name: "KOI8" }
}

test "each table covers the upper half" {
  expect each(windows_1252, dos_850, dos_437).char_count() == 128
}
