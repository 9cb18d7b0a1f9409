// Shows what a change would do, before it's made.
import icons { Icon }
import ../rules/field { Key }
import ../rules/impact { Fate, Forecast, Impact, Outcome }
import ../rules/product { Sku }
import ../workspace

pub view Preview(forecast: Forecast<Impact>) {
  <div class="stack preview">
    <Verdict forecast={forecast}/>
    if forecast is :allowed(effect) and not effect.outcomes.is_empty() {
      <dl class="fates">
        for fate in Fate.all {
          count = effect.outcomes.count(it => it.fate == fate)
          <div class="fate-{fate.name}" class.unused={count == 0}>
            <dt>{fate.label}</dt><dd>"{count.with_commas()}"</dd>
          </div>
        }
      </dl>
      <div>
        for key, outcomes in effect.outcomes.group_by(it => it.key) key key {
          <FieldOutcomes outcomes={outcomes}/>
        }
      </div>
    }
  </div>
}

// The same for a change to one field, which leaves the others as they are.
pub view FieldPreview(forecast: Forecast<Impact>, field_key: Key) {
  <Verdict forecast={forecast}/>
  if forecast is :allowed(effect) {
    outcomes = effect.outcomes.filter(it => it.key == field_key)
    if not outcomes.is_empty() { <FieldOutcomes outcomes={outcomes}/> }
  }
}

// What an allowed change would do, or why it's refused.
pub view Verdict(forecast: Forecast<Impact>, names_complete: Bool = false) {
  match forecast {
    :refused(reason) => <Objection reason={reason}/>
    :allowed(effect) => <Consequences effect={effect} names_complete={names_complete}/>
  }
}

pub view Objection(reason: Str) {
  <p class="alert danger" role="alert">{reason}</p>
}

// Which products would become incomplete or complete, and which rules would be held back.
pub view Consequences(effect: Impact, names_complete: Bool = false) {
  <div class="verdict" class.harmful={not effect.newly_incomplete.is_empty()}>
    <h3 role="status">
      if effect.newly_incomplete.is_empty() {
        <Icon name={icons.circle_check}/>
        "No product would become incomplete"
      } else {
        <Icon name={icons.triangle_alert}/>
        "{effect.newly_incomplete.size.with_noun("product", "products")} would become incomplete"
      }
    </h3>
    if not effect.newly_incomplete.is_empty() { <Casualties effect={effect}/> }
    if not effect.newly_complete.is_empty() {
      <p class="mended">
        "{effect.newly_complete.size.with_noun("product", "products")} would become complete."
      </p>
      if names_complete {
        <ul class="completed">
          for sku in effect.newly_complete row_height 24 { <li>{name_of(sku)}</li> }
        </ul>
      }
    }
  </div>
  for at, curb in effect.curbs key at {
    <p class="curb">
      <Icon name={icons.funnel}/>
      " {curb.category} can't widen its parent's {curb.applied.name}, so there it would be {if curb.applied.is_required { "required" } else { "optional" }}: {curb.applied.allowed.text()}."
    </p>
  }
}

view Casualties(effect: Impact) {
  <ul class="casualties">
    for sku in effect.newly_incomplete row_height 24 {
      <li>
        {name_of(sku)}<span class="muted">" would lack {effect.new_gaps[sku].join(", ")}"</span>
      </li>
    }
  </ul>
}

view FieldOutcomes(outcomes: [Outcome]) {
  live shares =
    Fate.all.map(fate => (fate, outcomes.count(it => it.fate == fate))).filter(it => it.1 > 0)

  <details class="field-outcomes">
    <summary>
      <strong>{outcomes[0].label}</strong>
      <span class="shares">
        for (fate, count) in @shares key fate {
          <span class="fate-{fate.name}" style.flex-grow="{count}">
            "{count} {fate.label.lower_ascii()}"
          </span>
        }
      </span>
    </summary>
    <ul>
      for outcome in outcomes key outcome.sku row_height 26 {
        <li class="fate-{outcome.fate.name}">
          <span>{name_of(outcome.sku)}</span>
          <span class="detail">{outcome.detail}</span>
          <span class="fate">{outcome.fate.label}</span>
        </li>
      }
    </ul>
  </details>
}

fn name_of(sku: Sku) -> Text { workspace.shop.products[sku].name }
