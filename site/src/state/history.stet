// The saved climate, which all of a browser's tabs share, and this tab's Undo. Only this file
// saves it, and gestures.stet and workshop.stet say when.
import storage
import extra/undo
import ../rules/climate { Climate }
import ../rules/recipe { Preset, read_recipe, write_recipe }
import ./gestures

// Gestures end in the same turn as another tab's change, so that no later move can save over it.
live recipe = storage.slot("wheels", Text(), on.outside_change: gestures.end_all())
pub live saved = read_recipe(@recipe.value) else Preset.changeable.climate()

var steps = undo.History<Climate>.new()

// The climate as this tab last left it. All that other tabs have done since is one more step for
// Undo, which joins the others when this tab next changes or undoes something.
var left_as = @saved
live is_changed_elsewhere = @saved != @left_as

pub live can_undo = @is_changed_elsewhere or @steps.can_undo()
pub live can_redo = not @is_changed_elsewhere and @steps.can_redo()

fn save(next: Climate) {
  @recipe.set(write_recipe(next))
  @left_as = next
}

fn record_other_tabs() {
  if @is_changed_elsewhere { @steps.record(@left_as) }
}

// Saves a climate as a new step for Undo, unless it's the one that's saved already.
pub fn add_step(next: Climate) {
  if next == @saved { return }
  record_other_tabs()
  @steps.record(@saved)
  save(next)
}

// Saves a climate as part of the latest step.
pub fn extend_step(next: Climate) { save(next) }

pub fn step_back() {
  record_other_tabs()
  var restored = copy @saved
  if @steps.undo(edit restored) { save(restored) }
}

pub fn step_forward() {
  var restored = copy @saved
  if @can_redo and @steps.redo(edit restored) { save(restored) }
}
