// A category's fields, each with the steps by which it came down the tree.
import icons { Icon }
import ../dialogs
import ../rules/audit
import ../rules/field { Field, Key }
import ../rules/field_form { FieldForm }
import ../rules/taxonomy { CategoryId }
import ../workspace
import ./old_words { Leftovers, OldWords }

pub view FieldList(id: CategoryId) {
  <div class="stack">
    <div class="row">
      <p class="muted">
        "These apply to every product in {workspace.tree.name(id)}, and below it."
      </p>
      <button class="end" on.click={dialogs.open(:add_field(id, FieldForm {}))}>
        <Icon name={icons.plus}/>"New field…"
      </button>
    </div>
    if workspace.schema[id].is_empty() {
      <p class="empty">"No fields apply here yet."</p>
    } else {
      <ul class="fields">
        for key, applied in workspace.schema[id] key key {
          <FieldRow id={id} field_key={key} applied={applied}/>
        }
      </ul>
    }
    <Suggestions id={id}/>
    <Leftovers/>
  </div>
}

view FieldRow(id: CategoryId, field_key: Key, applied: Field) {
  live sources =
    workspace.tree.lineage(id).filter(it => workspace.tree.categories[it].fields.has(field_key))
  live verb = if @sources.has(id) { "Edit" } else { "Narrow" }

  <li>
    <div class="identity">
      <strong>{applied.name}</strong>
      <small>
        if applied.is_required { "Required" } else { "Optional" }
      </small>
    </div>
    <ol class="steps">
      for source in @sources { <Step source={source} field_key={field_key}/> }
    </ol>
    <div class="buttons">
      <button
        class="ghost small"
        aria-label="{@verb} {applied.name}"
        on.click={dialogs.open(:edit_field(id, field_key))}
      >
        "{@verb}…"
      </button>
      <button
        class="ghost small"
        aria-label="Rename {applied.name}"
        on.click={dialogs.open(:rename_field(applied.name))}
      >
        "Rename…"
      </button>
      if applied.can_match() {
        <button
          class="ghost small"
          aria-label="Match a value of {applied.name}"
          on.click={dialogs.open(:match_value(applied.name, ""))}
        >
          "Match…"
        </button>
      }
      if @sources.has(id) {
        <button
          class="ghost small"
          aria-label="Remove {applied.name}"
          on.click={dialogs.open(:remove_field(id, field_key))}
        >
          "Remove…"
        </button>
      }
    </div>
    <OldWords field_key={field_key}/>
  </li>
}

// What the field allows at one category, with the choices that it dropped struck out.
view Step(source: CategoryId, field_key: Key) {
  live inherited = workspace.tree.inherited_field(source, field_key)

  applied = workspace.schema.get(source)?.get(field_key) else return

  <li>
    <span class="source">
      if @inherited is not none { <Icon name={icons.corner_down_right}/> }
      {workspace.tree.name(source)}
    </span>
    <span class="tags">
      if applied.allowed is :choices(kept) {
        offered = if @inherited?.allowed is some(:choices(wider)) { wider } else { kept }
        for choice in offered {
          if kept.has(choice) {
            <span class="tag" class.narrowed={@inherited is not none}>{choice}</span>
          } else {
            <del class="tag">{choice}</del>
          }
        }
      } else {
        <span class="tag" class.narrowed={@inherited is not none}>{applied.allowed.text()}</span>
      }
    </span>
  </li>
}

view Suggestions(id: CategoryId) {
  live unclaimed = audit.unclaimed_values(workspace.shop, id)

  if not @unclaimed.is_empty() {
    <section class="suggestions">
      <h3>"Values with no field"</h3>
      <p class="muted">
        "Products here have these set aside. Attach a field, and they come back into use."
      </p>
      <div class="row unclaimed">
        for key, values in @unclaimed key key {
          label = values[0].label
          <div class="row">
            <button
              class="small suggested"
              aria-label="Make a field for {label}"
              on.click={dialogs.open(
                :add_field(id, FieldForm.guess(label, values.map(it => it.text)))
              )}
            >
              <Icon name={icons.plus}/>"{label} ({values.size})"
            </button>
            <button
              class="ghost small"
              aria-label="Rename {label}"
              on.click={dialogs.open(:rename_field(label))}
            >
              "Rename…"
            </button>
            <OldWords field_key={key}/>
          </div>
        }
      </div>
    </section>
  }
}
