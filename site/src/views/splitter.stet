// The dialog that offers ways to split a category.
import ../dialogs
import ../rules/change { Change }
import ../rules/field { Key }
import ../rules/impact
import ../rules/splitting { Part, Proposal }
import ../rules/taxonomy { CategoryId }
import ../workspace
import ./modal { Modal }
import ./preview { Verdict }

const max_examples = 5

pub view SplitDialog(id: CategoryId) {
  var chosen_key: Key? = none

  // The names that were typed, by their field and the proposed names that they replace.
  var new_names = Map<(Key, Text), Text>()

  live proposals = splitting.proposals(workspace.shop, id)
  live chosen = @proposals.first_where(it => it.key == @chosen_key) else @proposals.first()
  live parts: List<Part> = if @chosen is some(chosen) {
    chosen.parts.map(it => Part { ..it, name: @new_names.get((chosen.key, it.name)) else it.name })
  } else {
    []
  }

  live wanted = Change.split(id, @parts)
  live forecast = impact.forecast(workspace.shop, @wanted)
  live name = workspace.tree.name(id)

  <Modal
    title="Split {@name}"
    accept="Split"
    is_ready={@chosen is not none and @forecast is :allowed(_)}
    is_wide={@chosen is not none}
    on.accept={dialogs.finish(@wanted, "Split {@name} into {@parts.size} subcategories.")}
  >
    if @chosen is some(chosen) {
      <div class="two-panes">
        <div class="proposals">
          <h3>"Along which field?"</h3>
          for proposal in @proposals {
            <button
              type="button"
              class="plain proposal"
              aria-label="Split by {proposal.label}"
              aria-pressed={proposal.key == chosen.key}
              on.click={@chosen_key = proposal.key}
            >
              <Summary proposal={proposal}/>
            </button>
          }
          <small>
            "A score is how often two products would end up in different subcategories."
          </small>
        </div>
        <div class="stack">
          <p class="muted">
            "Each new subcategory inherits every field, and narrows {chosen.label}. Rename any that you like."
          </p>
          for at, part in chosen.parts key part.name {
            <div class="part tint-{at % 5}">
              <input
                aria-label="Name for {part.name}"
                value={@parts[at].name}
                on.input={@new_names[(chosen.key, part.name)] = value}
              />
              <strong>{part.skus.size.with_noun("product", "products")}</strong>
              <small>{examples(part)}</small>
            </div>
          }
          if chosen.staying > 0 {
            <p class="staying">
              "{chosen.staying.with_noun("product stays", "products stay")} in {@name}, with a rare value or none."
            </p>
          }
          <Verdict forecast={@forecast}/>
        </div>
      </div>
    } else {
      <p class="empty">
        "No field divides these products well. Attach one in which they differ, or fill their gaps, and look again."
      </p>
    }
  </Modal>
}

view Summary(proposal: Proposal) {
  <strong>{proposal.label}</strong>
  <small>"{proposal.score}%"</small>
  <span class="bar">
    for at, part in proposal.parts key at {
      <span class="tint-{at % 5}" style.flex-grow="{part.skus.size}"></span>
    }
    if proposal.staying > 0 { <span style.flex-grow="{proposal.staying}"></span> }
  </span>
}

fn examples(part: Part) -> Text {
  names =
    part.skus.first_items(max_examples).map(sku => workspace.shop.products[sku].name).join(", ")
  if part.skus.size > max_examples {
    "{names} and {part.skus.size - max_examples} more"
  } else {
    names
  }
}
