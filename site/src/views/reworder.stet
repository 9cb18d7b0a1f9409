// The dialogs for renaming a field, which may join it to another, and for matching its values.
import widgets/combobox
import ../dialogs
import ../rules/field { key_of }
import ../rules/impact { Forecast }
import ../rules/matching { Match }
import ../rules/renaming { Renaming }
import ../rules/rewording { Clash, Rewording }
import ../workspace
import ./modal { Modal }
import ./preview { Consequences, Objection }

// Typing narrows them down.
const max_suggestions = 50

pub view RenameFieldDialog(label: Text) {
  var name: Text = label
  var old_name_wins = false

  live new_name: Text = @name.trim()
  live wanted = Renaming { from: label, to: @name, old_name_wins: @old_name_wins }
  live forecast = if @new_name == label {
    none
  } else {
    some(rewording.forecast(workspace.shop, :rename_field(@wanted)))
  }

  live is_join = @forecast is some(:allowed(_)) and @wanted.is_join_in(workspace.shop)
  live news = if @is_join {
    "Joined {label} to {@new_name}."
  } else {
    "Renamed {label} to {@new_name}."
  }

  <Modal
    title="Rename {label}"
    accept={if @is_join { "Join" } else { "Rename" }}
    is_ready={@forecast is some(:allowed(_))}
    on.accept={dialogs.finish(:rename_field(@wanted), @news)}
  >
    <label>
      "New name"
      <input autofocus aria-label="New name" value={edit @name}/>
      <small>
        "It's renamed in every category. To join it to another field, give it that one's name."
      </small>
    </label>
    if @is_join {
      <p class="alert joining">"The catalog already has {@new_name}, so this joins the two."</p>
    }
    if @forecast is some(:allowed(plan)) and not plan.clashes.is_empty() {
      <Clashes
        clashes={plan.clashes}
        from={label}
        to={@new_name}
        old_name_wins={edit @old_name_wins}
      />
    }
    if @forecast is some(forecast) { <Reach forecast={forecast}/> }
  </Modal>
}

view Clashes(clashes: [Clash], from: Str, to: Str, edit old_name_wins: Bool) {
  <section class="stack clashes">
    <h3>"{clashes.size.with_noun("product has", "products have")} two values"</h3>
    <ul>
      for clash in clashes row_height 24 {
        <li>
          {clash.name}
          <span class="muted">
            " has {to} “{clash.new_name_text}” and {from} “{clash.old_name_text}”"
          </span>
        </li>
      }
    </ul>
    <div class="row" role="radiogroup" aria-label="Whose values win">
      for (name, is_old) in [(to, false), (from, true)] key is_old {
        <label>
          <input
            type="radio"
            name="winner"
            checked={@old_name_wins == is_old}
            on.change={@old_name_wins = is_old}
          />
          "{name}'s values win"
        </label>
      }
    </div>
    <small>"The other value stays with its product, set aside as {from}."</small>
  </section>
}

pub view MatchDialog(label: Text, start: Text) {
  var from: Text = start
  var to = ""

  live known = matching.known_values(workspace.shop, key_of(label))
  live wanted = Match { label, from: @from, to: @to }
  live forecast = if @from.is_blank() or @to.is_blank() {
    none
  } else {
    some(rewording.forecast(workspace.shop, :match_value(@wanted)))
  }

  <Modal
    title="Match a value of {label}"
    accept="Match"
    is_ready={@forecast is some(:allowed(_))}
    on.accept={dialogs.finish(:match_value(@wanted), "Matched {@from.trim()} to {@to.trim()}.")}
  >
    <div class="match">
      <Spelling label="This value" text={edit @from} known={@known} is_first={start.is_empty()}/>
      <Spelling label="Means" text={edit @to} known={@known} is_first={not start.is_empty()}/>
    </div>
    <small>"It's replaced in every list and product. What it means may be a new spelling."</small>
    if @forecast is some(forecast) { <Reach forecast={forecast}/> }
  </Modal>
}

view Spelling(label: Str, edit text: Text, known: [Text], is_first: Bool) {
  live typed = key_of(@text)
  live options =
    known.filter(it => it != @text and key_of(it).contains(@typed)).first_items(max_suggestions)

  <label>
    {label}
    <combobox.Combobox
      aria-label={label}
      autofocus={is_first}
      text={@text}
      options={@options}
      on.input={@text = value}
      on.pick={@text = value}
    >
      view row(option) { {option} }
    </combobox.Combobox>
  </label>
}

view Reach(forecast: Forecast<Rewording>) {
  match forecast {
    :refused(reason) => <Objection reason={reason}/>
    :allowed(plan) => {
      <p class="reach">
        "This touches {plan.products.with_noun("product", "products")} and {plan.categories.with_noun("category", "categories")}."
      </p>
      <Consequences effect={plan.effect} names_complete={true}/>
    }
  }
}
