import ./art/night_scene { headroom }

test "the creature behind the title gets home" {
  var night = Night(recipe.parse(mascot) else panic("the mascot doesn't hold together"))
  night.finish()
  expect night.fate() == :home
}

test "the creature behind the title never reaches up into its words" {
  var night = Night(recipe.parse(mascot) else panic("the mascot doesn't hold together"))
  while night.fate() == :crawling {
    night.advance_to(night.creature.ticks + 1)
    expect -night.creature.pose().bounds().top < headroom
  }
}
