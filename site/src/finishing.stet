// Turns the draft into a town, once nothing stands in the way.
import ./draft { is_name }
import ./game
import ./made_town { Lack, finish, lacks_of }
import ./moves
import ./notice
import ./travel
import ./wording
import ./workshop_fields

live lacks: List<Lack> = if game.draft is some(draft) { lacks_of(draft) } else { [] }

// Why Finish would be refused, or none if it may go ahead.
pub live hindrance: Text? = if @lacks.is_empty()
    and not workshop_fields.has_wrong_name
    and workshop_fields.unset_houses.is_empty() {
  none
} else {
  wording.whats_missing(@lacks, workshop_fields.has_wrong_name, workshop_fields.unset_houses)
}

// If the town was finished before, Undo brings back the gutters that were hanging in it.
pub fn finish_draft() -> Bool {
  // A phone may not have left the name's field yet.
  if is_name(workshop_fields.name) { workshop_fields.enter_name() }
  draft = game.draft else return false
  if @hindrance is some(reason) {
    notice.show("Not yet. {reason}", kind: :warning)
    return false
  }

  made = finish(draft) else panic("a draft that lacks nothing can be finished")
  notice.withdraw()
  travel.go_to(:made(made))
  moves.clear()
  true
}
