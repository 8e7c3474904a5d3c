import ./samples { Sketch, climate_from }

test "each preset can be read" {
  for preset in Preset.all { expect write_recipe(preset.climate()) == recipe_for(preset) }
  expect Preset.showers.climate().odds(:wind, :storm) == 12
}

test "a climate comes back from its recipe" (sketch: Sketch) {
  climate = climate_from(sketch)
  expect read_recipe(write_recipe(climate)) == climate
}

test "a recipe with one bad wheel is refused" {
  four_wheels = "20.20.20.20.20-".repeat(4)
  expect read_recipe("{four_wheels}0.0.0.0.100") is not none

  last = each(
    "",
    "0.0.0.0.0",
    "0.0.0.1.100",
    "0.0.0.100",
    "0.0.0.0.100.0",
    "x.0.0.0.100",
    "101.0.0.0.-1",
    "0.0.0.0.100-",
  )
  expect read_recipe("{four_wheels}{last}") is none
}
