import ./helpers { findings }

test "every line of a cycle is reported, and no line that only leads to one" {
  expect findings([
    `~C|R##|~C|A|~C|B|~C|C|~D|R|A|`,
    `~D|A|B|`,
    `~D|B|C|`,
    `~D|C|A|`,
    `~C|S|~D|S|S|`,
  ])
    == [
      "2: error: circular reference: A -> B -> C -> A",
      "3: error: circular reference: B uses C, which leads back to it",
      "4: error: circular reference: C uses A, which leads back to it",
      "5: error: circular reference: S -> S",
    ]
}

test "a cycle is reported even after a missing reference in the same decomposition" {
  expect findings([`~C|A|~D|A|NOWHERE\\\`, `A|`]) == ["2: error: circular reference: A -> A"]
}

test "a part that's used twice isn't a cycle" {
  expect findings([`~C|A|~C|B|~C|C|||1|~D|A|B\\\C\\\C|~D|B|C|`]).is_empty()
}
