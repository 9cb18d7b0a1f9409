import ../dialogs
import ../rules/change { Change }
import ../rules/field { Key }
import ../rules/product { Sku }
import ../rules/value { Value }
import ../workspace
import ./modal { Modal }
import ./preview { Objection }
import ./value_input { ValueInput }

pub view ProductLink(sku: Sku, name: Str, path: Str = "") {
  <button class="link" on.click={dialogs.open(:product(sku))}>{name}</button>
  if not path.is_empty() { <small class="path">{path}</small> }
}

pub view ProductDialog(sku: Sku) {
  // Only what's been touched is saved, so the rest stays exactly as it was entered.
  var new_name: Text? = none
  var edits = Map<Key, Value>()

  live listed = workspace.shop.products[sku]
  live fields = workspace.schema[@listed.category]
  live name = @new_name else @listed.name
  live wanted = Change.edit_product(sku, @name, @edits.values())
  live objection = change.objection(workspace.shop, @wanted)

  <Modal
    title={@listed.name}
    accept="Save product"
    is_ready={@objection is none}
    on.accept={dialogs.finish(@wanted, "Saved {@name.trim()}.")}
  >
    <p class="muted">"{sku} · {workspace.tree.path(@listed.category)}"</p>
    <label>"Product name" <input value={@name} on.input={@new_name = value}/></label>
    <div class="values">
      for key, applied in @fields key key {
        text = @edits.get(key)?.text else @listed.shown(key, @fields) else ""
        <label>
          <span>
            {applied.name}
            if not applied.is_required {
              <small>" optional"</small>
            } else if text.is_blank() {
              <small class="needed">" needed"</small>
            }
          </span>
          <ValueInput
            applied={applied}
            label={applied.name}
            text={text}
            on.change={@edits[key] = Value { label: applied.name, text: value }}
          />
        </label>
      }
    </div>
    if @objection is some(reason) { <Objection reason={reason}/> }
    if not @listed.set_aside(@fields).is_empty() {
      <section class="set-aside">
        <h3>"Set aside"</h3>
        for key in @listed.set_aside(@fields) {
          kept = @listed.values[key]
          <p>"{kept.label}: {@listed.problem(key, @fields) else kept.text}"</p>
        }
        <small>
          "Each returns as soon as a field allows it, unless you enter another in its place."
        </small>
      </section>
    }
  </Modal>
}
