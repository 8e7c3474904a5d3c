// A climate can be sent to a friend in a link.
import browser
import router
import widgets/toasts
import ../rules/recipe { read_recipe, write_recipe }
import ./workshop

pub action copy_link() {
  skip if running

  page_address = window.location.origin + window.location.pathname
  if await Clipboard.write("{page_address}?wheels={write_recipe(workshop.climate)}") {
    toasts.show("Copied a link to these wheels.", kind: :success)
  } else {
    toasts.show("This browser wouldn’t copy the link.", kind: :error)
  }
}

task open_link {
  recipe = router.query("wheels") else return

  // Otherwise a reload would bring the link's wheels back over any later changes.
  router.replace("/")

  shared = read_recipe(recipe)
    else return toasts.show("That link is damaged, so your wheels are as they were.", kind: :error)
  workshop.offer_climate(
    shared,
    "Replace your wheels with the ones in this link?",
    "Use the link’s",
  )
}
