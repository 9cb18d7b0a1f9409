import extra/data_table { DataTable, column }
import ../rules/audit
import ../workspace
import ./product_editor { ProductLink }

pub view SetAsideTable() {
  live entries = audit.set_aside(workspace.shop, workspace.findings_here)
  live columns = [
    column("name", "Product", also_shows: ["sku", "path"]),
    column("label", "Field", filter: true),
    column("text", "Value"),
    column("reason", "Why", cell_class: "wrap"),
  ]
  live table = data_table.table(@entries, entry => entry.id(), @columns)

  <div class="stack">
    <p class="muted">
      "These values stay with their products, and return as soon as a field allows them."
    </p>
    <DataTable table={@table} label="Values set aside" empty="Nothing is set aside here.">
      view cell(entry, name) {
        if name == "name" {
          <ProductLink sku={entry.sku} name={entry.name} path={entry.path}/>
        } else {
          "{@table.cell_text(entry, name)}"
        }
      }
    </DataTable>
  </div>
}
