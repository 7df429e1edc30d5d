// Keeps the workshop's draft in the browser, and the same in every tab.
import storage
import ../draft { Draft }
import ../sketch { sketch_of }
import ./damage
import ./salvage { read_or_salvage, salvage_sketch }

const draft_key = "draft"

live slot = storage.slot(
  draft_key,
  sketch_of(Draft()),
  from_text: text => read_or_salvage(text, salvage_sketch),
  shows_notice: false,
  on.outside_change: check(),
)

pub live current = @slot.value.draft()
pub live has_failed = @slot.has_failed

pub fn save(draft: Draft) { @slot.set(sketch_of(draft)) }

pub fn check() {
  found = damage.find(draft_key, salvage_sketch, it => it = sketch_of(it.draft()))
  if found is some((text, _)) { damage.report(draft_key, text) }
}
