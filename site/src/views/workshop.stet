// The workshop's own controls.
import icons { Icon }
import ../draft { Draft, most_spare }
import ../editing
import ../finishing
import ../waste { useful_gutters }
import ../workshop_fields

pub view DraftDetails(draft: Draft) {
  live par = useful_gutters(draft.plan).size
  live wasted = draft.plan.gutters.size - @par

  <div class="details">
    <label>
      "Town's name"
      <input
        autocomplete="off"
        value={workshop_fields.name}
        on.input={workshop_fields.type_name(value)}
        on.change={workshop_fields.enter_name()}
      />
    </label>
    <label>
      "Spare lengths"
      <select value={draft.spare} on.change={editing.change_draft(:set_spare(value))}>
        for spare in 0..=most_spare { <option value="{spare}">"{spare}"</option> }
      </select>
    </label>
  </div>
  <div class="ending">
    <button
      class="primary"
      aria-describedby="readiness"
      on.click={if finishing.finish_draft() { Window.focus("board") }}
    >
      <Icon name={icons.flag}/>"Finish"
    </button>
    <button class="ghost" disabled={draft == Draft()} on.click={workshop_fields.start_over()}>
      "Start over"
    </button>
  </div>
  <p id="readiness" class="muted">
    if finishing.hindrance is some(reason) {
      {reason}
    } else {
      "Ready, with par {@par} and a limit of {@par + draft.spare}."
      if @wasted > 0 {
        " {@wasted.with_noun("length is", "lengths are")} wasted, and won't count."
      }
    }
  </p>
}
