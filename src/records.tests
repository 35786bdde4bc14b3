fn texts(fields: [Field]) -> List<Text> { fields.map(field => "{field.text}") }

test "blanks around separators are dropped" {
  records = split("title\r\n~C| A |m2|A wall\r\n|\r\n~T|A|Two\nlines|\r\n\x1a")
  expect records.size == 2
  expect texts(records[0].fields) == ["C", "A", "m2", "A wall"]
  expect records[1].letter == "T" and records[1].field(2).text == "Two\nlines"
  expect records[1].field(3).text == "" and not records[1].has_tail
}

test "the last backslash is optional" {
  record = split(each(`~D|A|B\\2|`, `~D|A|B\\2\|`))[0]
  expect texts(record.field(2).subfields()) == ["B", "", "2"]
  expect record.field(3).subfields().is_empty()
}

test "each subfield knows its line" {
  record = split("~V|\n\n~D|A|B\\1\\2\n\\C\\1\\2\\\r\n\r\nE\\1\\2\\|")[1]
  expect record.line == 3
  expect record.field(2).subfields().map(field => field.line) == [3, 3, 3, 4, 4, 4, 6, 6, 6]
}

test "a field that isn't closed is left out, and noticed" {
  record = split("~C|A|m2|Wall|12.")[0]
  expect record.field(4).text == ""
  expect record.is_cut_within(4) and not record.is_cut_within(3)
}
