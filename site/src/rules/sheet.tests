test "a name keeps the apostrophe that it begins with" {
  expect read("Name\n'90s lava lamp")[0].name == "'90s lava lamp"
}
