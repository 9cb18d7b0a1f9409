// The dialog for adding a gap's value to its list.
import ../dialogs
import ../rules/allowing
import ../rules/field { Key }
import ../rules/impact
import ../rules/product { Sku }
import ../workspace
import ./modal { Modal }
import ./preview { Verdict }

pub view AllowDialog(sku: Sku, field_key: Key) {
  live forecast = impact.forecast(workspace.shop, :allow_value(sku, field_key))

  text = allowing.unlisted_value(workspace.shop, sku, field_key) else return
  category = workspace.shop.products[sku].category
  label = workspace.schema[category][field_key].name
  owners = allowing.lists_lacking(workspace.tree, category, field_key, text)
    .map(id => possessive(workspace.tree.name(id)))

  <Modal
    title="Allow a value of {label}"
    accept="Allow"
    is_ready={@forecast is :allowed(_)}
    on.accept={dialogs.finish(:allow_value(sku, field_key), "Allowed {text} in {label}.")}
  >
    if @forecast is :allowed(_) {
      <p class="reach">"“{text}” would be added to {in_words(owners)} {label}."</p>
      if owners.size > 1 {
        <small>"A subcategory can't allow more than its parent, so each of those needs it."</small>
      }
    }
    <Verdict forecast={@forecast} names_complete={true}/>
    if @forecast is :allowed(effect) and effect.newly_complete.is_empty() {
      <p class="reach">"No product would become complete."</p>
    }
  </Modal>
}

fn possessive(name: Str) -> Text {
  if name.ends_with("s") { "{name}'" } else { "{name}'s" }
}

// As in "a, b and c".
fn in_words(items: [Text]) -> Text {
  if items.size < 2 { return items.join("") }
  "{items[..items.size - 1].join(", ")} and {items[items.size - 1]}"
}
