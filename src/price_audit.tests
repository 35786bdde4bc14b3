import ./helpers { findings }

test "a stated price is checked, with or without indirect costs" {
  rest = `~K||10|~C|B|||5|~D|A|B\\2\|`
  expect findings(["~C|A|||{each("10", "11.00", "10.001", "0", "")}|", rest]).is_empty()
  expect findings(["~C|A|||10.01|", rest])
    == ["1: warning: A states a price of 10.01, but its lines give 10.00, which is used"]
  expect findings(["~C|CH#|||7|"])
    == ["1: warning: chapter CH has no lines, so its stated price is used"]
}

test "a stated price may be an ingredient's or a chapter's, at its own precision" {
  declared = `~K|||3\2\\3\3\\3\3\3\2\2\2\2\1\EUR|~C|B|||1.234|`
  expect findings([declared, `~C|A|||1.2|~D|A|B|~C|CH#|||1.23|~D|CH|B|`]).is_empty()
}
