// The gaps to fill, one at a time or several at once.
import extra/data_table { DataTable, column }
import ../dialogs
import ../rules/audit { Entry }
import ../rules/field { Field }
import ../rules/units
import ../workspace
import ./product_editor { ProductLink }
import ./value_input { ValueInput }

pub view GapTable() {
  live gaps = audit.gaps(workspace.shop, workspace.findings_here)
  live columns = [
    column("name", "Product", also_shows: ["sku", "path"]),
    column("label", "Field", filter: true),
    column("reason", "Problem", cell_class: "wrap"),
    column("fill", "Value", has_data: false),
  ]
  live table = data_table.table(@gaps, gap => gap.id(), @columns, selectable: true)
  live selected = @table.selected_rows()

  <DataTable table={@table} label="Gaps" empty="There are no gaps to fill here.">
    view cell(gap, name) {
      match name {
        "name" => <ProductLink sku={gap.sku} name={gap.name} path={gap.path}/>
        "reason" => <Problem gap={gap}/>
        "fill" => <Filler gaps={[gap]} label="{gap.label} of {gap.name}"/>
        else => "{@table.cell_text(gap, name)}"
      }
    }
    view buttons() {
      if @selected.first() is some(first) {
        if @selected.all(gap => gap.field_key == first.field_key) {
          <Filler
            key={first.field_key}
            gaps={@selected}
            label="{first.label} of the selected products"
          />
        } else {
          <small>"To fill several at once, select gaps in just one field."</small>
        }
      }
    }
  </DataTable>
}

view Problem(gap: Entry) {
  live applied = workspace.schema.get(gap.category)?.get(gap.field_key)

  <span>{gap.reason}</span>
  if not gap.text.is_empty() and @applied?.allowed is some(:choices(_)) {
    " "
    <span class="remedies">
      <button
        class="small"
        aria-label="Match {gap.name}'s {gap.label}"
        on.click={dialogs.open(:match_value(gap.label, gap.text))}
      >
        "Match…"
      </button>
      <button
        class="small"
        aria-label="Allow {gap.name}'s {gap.label}"
        on.click={dialogs.open(:allow_value(gap.sku, gap.field_key))}
      >
        "Allow…"
      </button>
    </span>
  }
}

// Gives one value to some gaps, which are all in the same field.
view Filler(gaps: List<Entry>, label: Str) {
  var typed = ""

  fn fill(applied: Field) {
    // The products' categories may have different units, and the one that's shown is the one meant.
    text = units.with_unit(@typed.trim(), applied.unit())
    news = "Filled {gaps.size.with_noun("gap", "gaps")} in {applied.name}."
    if workspace.apply(:enter(gaps.map(gap => gap.sku), applied.name, text), news) { @typed = "" }
  }

  first = gaps.first() else return
  applied = workspace.schema.get(first.category)?.get(first.field_key) else return

  <form class="filler" on.submit={fill(applied)}>
    <ValueInput applied={applied} label={label} text={@typed} on.change={@typed = value}/>
    <button aria-label="Fill {label}" disabled={@typed.is_blank()}>
      if gaps.size == 1 { "Fill" } else { "Fill {gaps.size}" }
    </button>
  </form>
}
