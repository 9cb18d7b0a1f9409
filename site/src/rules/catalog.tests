import ./small_shop

test "a saved catalog that breaks a rule isn't read" {
  saved = json.encode(small_shop.new())
  (sound, broken) = each((`"category":4`, `"category":9`), (`"parent":1`, `"parent":2`))
  expect saved.contains(sound) and json.try_decode<Catalog>(saved.replace(sound, broken)) is none
}
