// The workshop's own controls.
import icons { Icon }
import ../draft { Draft, is_name, most_spare }
import ../game
import ../made_town { lacks_of }
import ../waste { useful_gutters }
import ../wording

pub view DraftDetails(draft: Draft) {
  live lacks = lacks_of(draft)
  live par = useful_gutters(draft.plan).size
  live wasted = draft.plan.gutters.size - @par

  // A name that's refused stays here, to be corrected.
  var name = draft.name
  live has_wrong_name = @name != draft.name and not is_name(@name)

  task follow_name {
    restart on draft.name

    @name = draft.name
  }

  <div class="details">
    <label>
      "Town's name"
      <input autocomplete="off" value={edit @name} on.change={game.change_draft(:rename(@name))}/>
    </label>
    <label>
      "Spare lengths"
      <select value={draft.spare} on.change={game.change_draft(:set_spare(value))}>
        for spare in 0..=most_spare { <option value="{spare}">"{spare}"</option> }
      </select>
    </label>
  </div>
  <div class="ending">
    <button
      class="primary"
      aria-describedby="readiness"
      on.click={if game.finish_draft(@name) { Window.focus("board") }}
    >
      <Icon name={icons.flag}/>"Finish"
    </button>
    <button
      class="ghost"
      disabled={draft == Draft()}
      on.click={if game.change_draft(:start_over) { @name = "" }}
    >
      "Start over"
    </button>
  </div>
  <p id="readiness" class="muted">
    if @lacks.is_empty() and not @has_wrong_name and game.unset_houses.is_empty() {
      "Ready, with par {@par} and a limit of {@par + draft.spare}."
      if @wasted > 0 {
        " {@wasted.with_noun("length is", "lengths are")} wasted, and won't count."
      }
    } else {
      {wording.whats_missing(@lacks, @has_wrong_name, game.unset_houses)}
    }
  </p>
}
