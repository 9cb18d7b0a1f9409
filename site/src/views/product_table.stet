import fields
import extra/data_table { DataTable, column }
import ../dialogs
import ../rules/audit { Finding }
import ../rules/field { Key }
import ../rules/product { Sku }
import ../rules/taxonomy { CategoryId }
import ../workspace
import ./product_editor { ProductLink }

// This keeps a field's column apart from the fixed ones, whatever the field is called.
const field_prefix = "field "

const complete = "Complete"

data Row { sku: Sku, name: Text, category: Text, status: Text }
Row is fields.Fields

pub view ProductTable(id: CategoryId) {
  live rows = workspace.findings_here.map(finding => row_of(finding))
  live columns = [
    column("name", "Product"),
    column("sku", "SKU"),
    column("category", "Category", hidden: workspace.tree.children(id).is_empty()),
    column("status", "Status", filter: true),
  ]
    + workspace.schema[id].map(
      (key, it) => column(
        field_prefix + key,
        it.name,
        numeric: it.allowed is :numbers(_),
        has_data: false,
      )
    )
  live table = data_table.table(@rows, row => row.sku, @columns, selectable: true)
  live selected = @table.selected_rows().map(row => row.sku)

  fn delete() {
    workspace.apply(
      :remove_products(@selected),
      "Deleted {@selected.size.with_noun("product", "products")}.",
    )
    @table.clear_selection()
  }

  <DataTable
    table={@table}
    label="Products"
    empty="There are no products here yet. Paste some to begin."
  >
    view cell(row, name) {
      match name {
        "name" => <ProductLink sku={row.sku} name={row.name}/>
        "status" => <span
          class="status"
          class.success={row.status == complete}
          class.warning={row.status != complete}
        >
          {row.status}
        </span>
        else => if name.strip_prefix(field_prefix) is some(key) {
          <ValueCell sku={row.sku} field_key={key}/>
        } else {
          "{@table.cell_text(row, name)}"
        }
      }
    }
    view buttons() {
      <button
        disabled={@selected.is_empty()}
        on.click={dialogs.open(:relocate(:products(@selected), none))}
      >
        "Move selected…"
      </button>
      <button disabled={@selected.is_empty()} on.click={delete()}>"Delete selected"</button>
    }
  </DataTable>
}

fn row_of(finding: Finding) -> Row {
  Row {
    sku: finding.sku,
    name: finding.name,
    category: workspace.tree.path(finding.category),
    status: if finding.gaps.is_empty() { complete } else { "Has gaps" },
  }
}

view ValueCell(sku: Sku, field_key: Key) {
  listed = workspace.shop.products.get(sku) else return
  applied = workspace.schema[listed.category]

  if listed.shown(field_key, applied) is some(text) {
    {text}
  } else if listed.gaps(applied).has(field_key) {
    <span class="badge warning">"Needed"</span>
  }
}
