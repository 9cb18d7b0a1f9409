// What pasting some text would do, for showing before it's done.
import ./audit { Entry, Finding }
import ./catalog { Catalog }
import ./change { Change, changed }
import ./impact { Forecast, Impact }
import ./paste { Report }
import ./refusal { Refusal }
import ./sheet { Sheet, Unreadable }
import ./taxonomy { CategoryId }

// `arrivals` has the pasted products, by the paths of their categories. A value of theirs is set
// aside either because it has no field, or because its field doesn't allow it.
pub data Plan {
  change: Change,
  report: Report,
  warnings: List<Text>,
  notes: List<Text>,
  arrivals: Map<Text, List<Finding>>,
  new_categories: Int,
  fieldless_labels: List<Text>,
  disallowed_labels: List<Text>,
  effect: Impact,
}

pub fn forecast(shop: Catalog, text: Str, home: CategoryId) -> Forecast<Plan> {
  claim if result is :allowed(made) {
    changed(shop, made.change) returns after and made.effect.describes(shop, after)
  }

  Forecast.allowed(plan(shop, text, home)) catch e {
    match e {
      Unreadable(problem) => :refused(problem.message)
      Refusal(refused) => :refused("One of the categories can't be made. {refused.message()}")
    }
  }
}

fn plan(shop: Catalog, text: Str, home: CategoryId) -> Plan {
  Sheet { rows, warnings, notes } = Sheet.read(text, shop.labels(), shop.vocabulary)
  (after, report) = change.changed_by_paste(shop, rows, home)
  pasted = Set.of(report.added + report.updated)
  found = audit.findings(after).filter(finding => pasted.has(finding.sku))
  schema = after.schema()

  // A value that lost a join has an old name, which no field can take.
  aside = audit.set_aside(after, found).filter(it => not shop.vocabulary.names.has(it.field_key))
  Plan {
    change: :paste(rows, home),
    report,
    warnings: warnings + report.warnings,
    notes,
    arrivals: found.group_by(finding => after.tree.path(finding.category)),
    new_categories: after.tree.categories.size - shop.tree.categories.size,
    fieldless_labels: labels_of(aside.filter(it => not schema[it.category].has(it.field_key))),
    disallowed_labels: labels_of(aside.filter(it => schema[it.category].has(it.field_key))),
    effect: impact.between(shop, after),
  }
}

fn labels_of(entries: [Entry]) -> List<Text> { entries.group_by(entry => entry.label).keys() }
