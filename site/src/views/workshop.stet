// The workshop's own controls.
import ../draft { Draft, Spare, most_spare }
import ../game

pub view DraftDetails(draft: Draft) {
  <div class="details">
    <label>
      "Town's name"
      <input autocomplete="off" value={draft.name} on.change={game.change_draft(:rename(value))}/>
    </label>
    <label>
      "Spare lengths"
      <select value={draft.spare} on.change={game.change_draft(:set_spare(value))}>
        for spare in 0..=most_spare { <option value="{spare}">"{spare}"</option> }
      </select>
    </label>
  </div>
  <button class="ghost" disabled={draft == Draft()} on.click={game.change_draft(:start_over)}>
    "Start over"
  </button>
}
