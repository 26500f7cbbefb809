// The code and its claims both read this table, so no proof would notice a group in the wrong row.
test "each group belongs to the attribute that it's a value of" {
  expect Attribute.all.map(attribute => attribute.groups().map(group => group.label).join(" ")) == [
    "iOS Android Web",
    "Brazil Germany India Japan Nigeria USA",
    "Free Plus Creator",
    "v7 v8 v9",
  ]
}
