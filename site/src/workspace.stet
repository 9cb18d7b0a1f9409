// The catalog that's being worked on, its history, and where in it the person is.
import json { Json }
import storage
import extra/undo
import widgets/toasts
import ./rules/audit
import ./rules/catalog { Catalog }
import ./rules/change { Change }
import ./rules/sample
import ./rules/taxonomy { CategoryId, root }
import ./saved_catalog

// Each step is a whole catalog.
const max_undo_steps = 100

pub type CrowdLimit = Int where it >= 1, "Enter 1 or more."

pub type Direction = back | forward

data Preferences { crowd_limit: CrowdLimit = 12 }
Preferences is Json

var history = undo.History<Catalog>.new(max_steps: max_undo_steps)
var chosen: CategoryId = root

// An Undo from before another tab's change would erase that change.
live saved = saved_catalog.guarded_slot(on.outside_change: @history.clear())
live preferences = storage.slot("preferences", Preferences {})

pub live shop = @saved.shop
live sample_shop = sample.shop()
pub live is_sample = @shop == @sample_shop
pub live is_unreadable = @saved.is_unreadable
pub live tree = @shop.tree
pub live schema = @shop.schema()
pub live findings = audit.findings(@shop)
pub live tallies = audit.tallies(@shop, @findings)

// The category that's on the screen, and the findings for its branch.
pub live current = if @tree.has(@chosen) { @chosen } else { root }
pub live findings_here = @findings.filter(finding => @tree.is_within(finding.category, @current))

pub live can_undo = @history.can_undo()
pub live can_redo = @history.can_redo()

pub live crowd_limit = @preferences.value.crowd_limit

pub fn set_crowd_limit(limit: CrowdLimit) { @preferences.set(Preferences { crowd_limit: limit }) }

pub fn is_crowded(id: CategoryId) -> Bool { (@tallies.get(id)?.direct else 0) > @crowd_limit }

pub fn go_to(id: CategoryId) { @chosen = id }

// Makes a change as one step, and says so in `news`. If it's refused, it says why and returns
// false.
pub fn apply(change: Change, news: Str) -> ignorable Bool {
  before = @saved.make(change) catch refusal {
    toasts.show(refusal.message(), kind: :error)
    return false
  }

  if before != @shop {
    @history.record(before)
    announce(news)
  }

  true
}

// Only the latest change has a toast, so that its Undo can't take back a different one.
action announce(news: Text) {
  restart if running

  if await toasts.show_with_button(news, "Undo", duration: 6s) { step(:back) }
}

// Undoes or redoes one change.
pub fn step(direction: Direction) {
  is_back = direction == :back
  if is_back { announce.stop() }
  if not (if is_back { @can_undo } else { @can_redo }) { return }
  if @saved.is_overtaken() {
    toasts.show(
      "Another tab has saved since, so Undo and Redo would erase its work. To keep what's here, export a backup before you reload.",
      kind: :error,
    )
    return
  }

  var restored = copy @shop
  if is_back { @history.undo(edit restored) } else { @history.redo(edit restored) }
  @saved.restore(restored)
}
