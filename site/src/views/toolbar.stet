import icons { Icon }
import ../rules/recipe { Preset }
import ../rules/world { Pace }
import ../state/preferences
import ../state/workshop
import ./paint_pots { PaintPots }

pub view Toolbar() {
  <div class="toolbar">
    <PaintPots/>
    <div class="settings">
      <ClimatePicker/>
      <label>
        "Spin every"
        <select value={preferences.pace} on.change={preferences.set_pace(value)}>
          for pace in Pace.all { <option value={pace.name}>{pace.label}</option> }
        </select>
      </label>
      <div class="buttons">
        <button
          class="ghost icon"
          aria-label="Undo"
          data-tip="Undo"
          disabled={not workshop.history.can_undo()}
          on.click={workshop.undo_change()}
        >
          <Icon name={icons.undo_2}/>
        </button>
        <button
          class="ghost icon"
          aria-label="Redo"
          data-tip="Redo"
          disabled={not workshop.history.can_redo()}
          on.click={workshop.redo_change()}
        >
          <Icon name={icons.redo_2}/>
        </button>
      </div>
    </div>
  </div>
}

view ClimatePicker() {
  live matching = Preset.all.first_where(preset => preset.climate() == workshop.climate)
  live chosen: Text = @matching?.name else "own"

  <label>
    "Climate"
    <select
      value={@chosen}
      on.change={
        if Preset.from_name(value) is some(preset) { workshop.set_climate(preset.climate()) }
      }
    >
      if @matching is none { <option value="own">"Your own"</option> }
      for preset in Preset.all { <option value={preset.name}>{preset.label}</option> }
    </select>
  </label>
}
