test "the creature behind the title gets home" {
  var night = Night(recipe.parse(mascot) else panic("the mascot doesn't hold together"))
  night.finish()
  expect night.fate() == :home
}
