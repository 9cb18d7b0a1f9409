// The gaps to fill, one at a time or several at once.
import extra/data_table { DataTable, column }
import ../rules/audit { Entry }
import ../rules/field { Field }
import ../rules/product
import ../workspace
import ./product_editor { ProductLink }
import ./value_input { ValueInput }

pub view GapTable() {
  live gaps = audit.gaps(workspace.shop, workspace.findings_here)
  live columns = [
    column("name", "Product", also_shows: ["sku", "path"]),
    column("label", "Field", filter: true),
    column("reason", "Problem", cell_class: "wrap"),
    column("fill", "Value", has_data: false),
  ]
  live table = data_table.table(@gaps, gap => gap.id(), @columns, selectable: true)
  live selected = @table.selected_rows()

  <DataTable table={@table} label="Gaps" empty="There are no gaps to fill here.">
    view cell(gap, name) {
      match name {
        "name" => <ProductLink sku={gap.sku} name={gap.name} path={gap.path}/>
        "fill" => <Filler gaps={[gap]} label="{gap.label} of {gap.name}"/>
        else => "{@table.cell_text(gap, name)}"
      }
    }
    view buttons() {
      if @selected.first() is some(first) {
        if @selected.all(gap => gap.field_key == first.field_key) {
          <Filler
            key={first.field_key}
            gaps={@selected}
            label="{first.label} of the selected products"
          />
        } else {
          <small>"To fill several at once, select gaps in just one field."</small>
        }
      }
    }
  </DataTable>
}

// Gives one value to some gaps, which are all in the same field.
view Filler(gaps: List<Entry>, label: Str) {
  var typed = ""

  fn fill(applied: Field) {
    // The products' categories may have different units, and the one that's shown is the one meant.
    text = product.with_unit(@typed.trim(), applied)
    news = "Filled {gaps.size.with_noun("gap", "gaps")} in {applied.name}."
    if workspace.apply(:enter(gaps.map(gap => gap.sku), applied.name, text), news) { @typed = "" }
  }

  first = gaps.first() else return
  applied = workspace.schema.get(first.category)?.get(first.field_key) else return

  <form class="filler" on.submit={fill(applied)}>
    <ValueInput applied={applied} label={label} text={@typed} on.change={@typed = value}/>
    <button aria-label="Fill {label}" disabled={@typed.is_blank()}>
      if gaps.size == 1 { "Fill" } else { "Fill {gaps.size}" }
    </button>
  </form>
}
