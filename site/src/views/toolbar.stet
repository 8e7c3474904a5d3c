import icons { Icon }
import ../rules/recipe { Preset }
import ../rules/world { Beat }
import ../state/history
import ../state/links
import ../state/preferences
import ../state/workshop
import ./paint_pots { PaintPots }

pub view Toolbar() {
  <div class="toolbar">
    <PaintPots/>
    <div class="settings">
      <ClimatePicker/>
      <label>
        "One beat is"
        <select value={preferences.beat} on.change={preferences.set_beat(value)}>
          for beat in Beat.all { <option value={beat.name}>{beat.label}</option> }
        </select>
      </label>
      <div class="buttons">
        <IconButton label="Undo" disabled={not history.can_undo} on.click={workshop.undo_change()}>
          <Icon name={icons.undo_2}/>
        </IconButton>
        <IconButton label="Redo" disabled={not history.can_redo} on.click={workshop.redo_change()}>
          <Icon name={icons.redo_2}/>
        </IconButton>
        <IconButton label="Copy a link" on.click={links.copy_link()}>
          <Icon name={icons.link}/>
        </IconButton>
      </div>
    </div>
  </div>
}

fn offer_preset(name: Str) {
  preset = Preset.from_name(name) else return
  workshop.offer_climate(
    preset.climate(),
    "Replace your wheels with “{preset.label}”?",
    "Replace them",
  )
}

view ClimatePicker() {
  live chosen: Text = workshop.preset?.name else "own"

  <label>
    "Climate"
    <select value={@chosen} on.change={offer_preset(value)}>
      if workshop.preset is none { <option value="own">"Your own"</option> }
      for preset in Preset.all { <option value={preset.name}>{preset.label}</option> }
    </select>
  </label>
}

view IconButton(label: Str, children: view(), ...button) {
  <button class="ghost icon" aria-label={label} data-tip={label} ...>children()</button>
}
