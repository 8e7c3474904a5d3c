// The climate that the person is making, which is saved in their browser.
import storage
import ../rules/recipe { Preset, read_recipe, write_recipe }
import ../rules/climate { Climate }
import ../rules/weather { Weather }
import ../rules/wheel { Percent, Wheel }

// A slider's moves all start from the wheel as it was before the first of them. Otherwise a slide
// to the end and back would lose the other wedges' proportions.
data Slide { from: Weather, to: Weather, before: Wheel }

live saved_recipe = storage.slot("wheels", Text())
var slide: Slide? = none

pub live climate = read_recipe(@saved_recipe.value) else Preset.changeable.climate()

fn save(next: Climate) { @saved_recipe.set(write_recipe(next)) }

pub fn resize(from: Weather, to: Weather, size: Percent) {
  if @slide?.from != from or @slide?.to != to {
    @slide = Slide { from, to, before: @climate.wheel(from) }
  }

  if @slide is some(slide) {
    save(@climate.with_wheel(from, slide.before.resized(to, size)))
  }
}
