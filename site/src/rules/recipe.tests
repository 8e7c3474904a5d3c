import ./samples { Sketch, climate_from }

test "each preset can be read" {
  for preset in Preset.all { expect write_recipe(preset.climate()) == recipe_for(preset) }
  expect Preset.showers.climate().odds(:wind, :storm) == 12
}

test "Rainy afternoon has Changeable's wheels, and it alone has lengths" {
  expect Preset.rainy.climate()
    == Climate { ..Preset.changeable.climate(), lengths: [9, 2, 15, 1, 6] }
  expect Preset.all.filter(preset => preset.climate().lengths != [1; 5]) == [:rainy]
}

test "a climate comes back from its recipe" (sketch: Sketch) {
  climate = climate_from(sketch)
  expect read_recipe(write_recipe(climate)) == climate
}

test "a recipe with one bad wheel is refused" {
  four_wheels = "20.20.20.20.20-".repeat(4)
  expect read_recipe("{four_wheels}0.0.0.0.100") is not none

  last = each(
    "",
    "0.0.0.0.0",
    "0.0.0.1.100",
    "0.0.0.100",
    "0.0.0.0.100.0",
    "x.0.0.0.100",
    "101.0.0.0.-1",
    "0.0.0.0.100-",
  )
  expect read_recipe("{four_wheels}{last}") is none
}

test "a recipe without lengths has every length 1" {
  expect read_recipe(["20.20.20.20.20"; 5].join("-"))?.lengths == [1, 1, 1, 1, 1]
}

test "a recipe with bad lengths is refused" {
  wheels = ["20.20.20.20.20"; 5].join("-")
  expect read_recipe("30_1_2_3_4-{wheels}")?.lengths == [30, 1, 2, 3, 4]

  lengths = each(
    "",
    "6",
    "0_1_1_1_1",
    "1_1_1_1_31",
    "2.5_1_1_1_1",
    "2.5_1_1_1",
    "6_1_1_1",
    "6_1_1_1_",
    "6_1_1_1_1_1",
    "6_1_-1_1_1",
    "6_1_x_1_1",
    "6_1_99999999999999999999_1_1",
    "20.20.20.20.20",
  )
  expect read_recipe("{lengths}-{wheels}") is none
}

test "a recipe that's cut short anywhere is refused" (sketch: Sketch) {
  recipe = write_recipe(climate_from(sketch))
  for size in 0..recipe.size { expect read_recipe(recipe.first_bytes(size)) is none }
}
