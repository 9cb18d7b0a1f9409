// The dialogs for attaching, narrowing and removing a field.
import widgets/combobox
import ../dialogs
import ../rules/field { Field, Key, is_listed, key_of }
import ../rules/field_form { FieldForm, Kind }
import ../rules/impact { Forecast, Impact }
import ../rules/taxonomy { CategoryId }
import ../rules/units { Unit }
import ../workspace
import ./modal { Modal }
import ./preview { FieldPreview }

pub view FieldDialog(id: CategoryId, start: FieldForm, is_new: Bool) {
  var form = start

  live category = workspace.tree.name(id)
  live field_key = key_of(@form.name)
  live inherited = workspace.tree.inherited_field(id, @field_key)
  live own = workspace.tree.categories[id].fields.get(@field_key)
  live sets_unit = workspace.tree.would_set_unit(id, @field_key, @form.unit)
  live is_untouched = if is_new { @form.name.is_blank() } else { @form == start }

  // Saving an untouched form mustn't copy the parent's rule, or replace one that's held back.
  live is_own_rule = @own is some(rule) and FieldForm.showing(rule) == @form
  live forecast: Forecast<Impact> = if is_new and @own is some(twin) {
    :refused("{@category} already has a field called {twin.name}.")
  } else {
    impact.forecast(workspace.shop, :attach(id, @form.field())) catch e { :refused(e.message) }
  }

  fn save() {
    finished = @form.field() catch _ { return }
    dialogs.finish(:attach(id, finished), "Saved {finished.name} in {@category}.")
  }

  <Modal
    title="{if is_new { "New field" } else { start.name }} in {@category}"
    accept="Save field"
    is_ready={(not @is_untouched or @is_own_rule) and @forecast is :allowed(_)}
    on.accept={save()}
  >
    if is_new {
      <label>"Field name" <input autofocus value={edit @form.name}/></label>
    }
    if @inherited is some(above) { <Inheritance inherited={above} own={@own}/> }
    <label>
      "Kind of value"
      <select value={edit @form.kind}>
        for kind in Kind.all { <option value={kind.name}>{kind.label}</option> }
      </select>
    </label>
    match @form.kind {
      :text => {}
      :choice => <Choices chosen={edit @form.choices} inherited={@inherited}/>
      :number => <Limits form={edit @form} sets_unit={@sets_unit}/>
    }
    <label><input type="checkbox" checked={edit @form.is_required}/>"Required"</label>
    if not @is_untouched {
      <FieldPreview forecast={@forecast} field_key={@field_key}/>
    }
  </Modal>
}

view Inheritance(inherited: Field, own: Field?) {
  <p class="muted">
    "The parent category allows {inherited.allowed.text()}. You can narrow that, but not widen it."
    if own is some(held) and held.widening(inherited) is not none {
      " This category's own rule ({held.allowed.text()}) is held back by that, and saving replaces it."
    }
  </p>
}

view Choices(edit chosen: List<Text>, inherited: Field?) {
  fn tick(choice: Text, is_allowed: Bool) {
    @chosen.retain(other => key_of(other) != key_of(choice))
    if is_allowed { @chosen.push(choice) }
  }

  if inherited?.allowed is some(:choices(offered)) {
    <fieldset>
      <legend>"Allowed values"</legend>
      <div class="ticks">
        for choice in offered {
          <label>
            <input
              type="checkbox"
              checked={is_listed(@chosen, choice)}
              on.change={tick(choice, checked)}
            />
            {choice}
          </label>
        }
      </div>
    </fieldset>
  } else {
    <div class="chips">
      <label for="allowed-values">"Allowed values"</label>
      <combobox.MultiSelect
        id="allowed-values"
        allows_custom={true}
        options={[]}
        no_options=""
        chosen={@chosen.map(it => combobox.Option { value: it, label: it })}
        on.change={@chosen = value.map(it => it.label)}
      />
      <small>"Type or paste them, with a comma after each."</small>
    </div>
  }
}

view Limits(edit form: FieldForm, sets_unit: Bool) {
  <div class="limits">
    <label>
      "Unit"
      <select value={edit @form.unit}>
        for unit in Unit.all { <option value={unit.name}>{unit.label}</option> }
      </select>
    </label>
    <label>"Least" <input placeholder="Optional" value={edit @form.least}/></label>
    <label>"Most" <input placeholder="Optional" value={edit @form.most}/></label>
  </div>
  if @form.unit != :plain {
    <small>
      "Other units are converted."
      if sets_unit {
        " Numbers here that have no unit are taken as {@form.unit.label}."
      }
    </small>
  }
}

pub view RemoveFieldDialog(id: CategoryId, field_key: Key) {
  live phrase = "{workspace.schema[id][field_key].name} from {workspace.tree.name(id)}"

  <Modal
    title="Remove {@phrase}"
    accept="Remove"
    is_ready={true}
    on.accept={dialogs.finish(:detach(id, field_key), "Removed {@phrase}.")}
  >
    if workspace.tree.inherited_field(id, field_key) is some(inherited) {
      <p>"The parent category's rule will apply instead: {inherited.allowed.text()}."</p>
    } else {
      <p>"Its values are set aside, and return if you attach it again."</p>
    }
    <FieldPreview
      forecast={impact.forecast(workspace.shop, :detach(id, field_key))}
      field_key={field_key}
    />
  </Modal>
}
