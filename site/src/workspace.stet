// The catalog that's being worked on, its history, and where in it the person is.
import json { Json }
import storage
import extra/undo
import widgets/toasts
import ./rules/audit
import ./rules/catalog { Catalog }
import ./rules/change { Change, changed }
import ./rules/sample
import ./rules/taxonomy { CategoryId, root }

// Each step is a whole catalog.
const max_undo_steps = 100

pub type CrowdLimit = Int where it >= 1, "Enter 1 or more."

data Preferences { crowd_limit: CrowdLimit = 12 }
Preferences is Json

var history = undo.History<Catalog>.new(max_steps: max_undo_steps)
var chosen: CategoryId = root

// An Undo from before another tab's change would erase that change.
live saved = storage.slot("catalog", sample.shop(), on.outside_change: @history.clear())

live preferences = storage.slot("preferences", Preferences {})

pub live shop = @saved.value
live sample_shop = sample.shop()
pub live is_sample = @shop == @sample_shop
pub live is_unreadable = @saved.is_unreadable
pub live tree = @shop.tree
pub live schema = @shop.schema()
pub live findings = audit.findings(@shop)
pub live tallies = audit.tallies(@shop, @findings)

// The category that's on the screen, and the findings for its branch.
pub live current = if @tree.has(@chosen) { @chosen } else { root }
pub live findings_here = @findings.filter(finding => @tree.is_within(finding.category, @current))

pub live can_undo = @history.can_undo()
pub live can_redo = @history.can_redo()

pub live crowd_limit = @preferences.value.crowd_limit

pub fn set_crowd_limit(limit: CrowdLimit) { @preferences.set(Preferences { crowd_limit: limit }) }

pub fn is_crowded(id: CategoryId) -> Bool { (@tallies.get(id)?.direct else 0) > @crowd_limit }

pub fn go_to(id: CategoryId) { @chosen = id }

// Makes a change as one step, and says so in `news`. If it's refused, it says why and returns
// false.
pub fn apply(change: Change, news: Str) -> ignorable Bool {
  before = @saved.change(it => replace(edit it, changed(it, change))) catch refusal {
    toasts.show(refusal.message(), kind: :error)
    return false
  }

  if before != @shop {
    @history.record(before)
    announce(news)
  }

  true
}

// Only the latest change has a toast, so that its Undo can't take back a different one.
action announce(news: Text) {
  restart if running

  if await toasts.show_with_button(news, "Undo", duration: 6s) { step_back() }
}

pub fn step_back() {
  var restored = copy @shop
  if @history.undo(edit restored) { @saved.set(restored) }
  announce.stop()
}

pub fn step_forward() {
  var restored = copy @shop
  if @history.redo(edit restored) { @saved.set(restored) }
}
