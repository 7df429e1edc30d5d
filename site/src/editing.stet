// Changes the workshop's draft, or tells the maker why not.
import ./draft { Change, Objection }
import ./game
import ./notice
import ./wording
import ./zoning { Breach }

pub fn change_draft(change: Change) -> ignorable Bool {
  before = game.draft else return false
  changed = before.changed(change) catch refusal {
    match refusal {
      Objection(objection) => refuse(objection)
      Breach(breach) => notice.show(wording.cite(breach), kind: :warning)
    }

    return false
  }

  game.record(:making(changed))
  true
}

pub fn refuse(objection: Objection) { notice.show(wording.object(objection), kind: :warning) }
