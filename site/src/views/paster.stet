// The dialog for pasting products, or opening a CSV file of them.
import uploads
import ../dialogs
import ../rules/paste_plan { Plan }
import ../rules/taxonomy { CategoryId }
import ../workspace
import ./modal { Modal }
import ./preview { Consequences, Objection }

const example = """
  Name,Category,Brand,Width (cm),Depth (cm),Height (cm),Material,Bulb type
  Opal globe lamp,Furniture > Lamps > Table lamps,Casa Lume,20,20,11 in,Glass,E14
  Swing-arm sconce,Furniture > Lamps > Wall lamps,Fenwick,15,48,22,Steel,E27
  Shell sconce,Furniture > Lamps > Wall lamps,Casa Lume,24,11,20,Glass,
  """

pub view PasteDialog(home: CategoryId) {
  var text = ""
  var unread_file: Text? = none

  live forecast = paste_plan.forecast(workspace.shop, @text, home)
  live count = if @forecast is :allowed(plan) {
    plan.report.added.size + plan.report.updated.size
  } else {
    0
  }

  action open_file(file: File) {
    restart if running

    contents = await Files.read_text(file)
    @unread_file = if contents is none { Files.name(file) } else { none }
    if contents is some(found) { @text = found }
  }

  fn confirm() {
    :allowed(plan) = @forecast else return
    dialogs.finish(plan.change, "Pasted {@count.with_noun("product", "products")}.")
  }

  <Modal
    title="Paste products"
    accept="Add to catalog"
    is_ready={@count > 0}
    is_wide={true}
    on.accept={confirm()}
  >
    <p class="muted">
      "Copy rows from a spreadsheet, headings included. Name, SKU and Category are understood, and any other column is a value. Rows with no category go in {workspace.tree.name(home)}."
    </p>
    <uploads.DropZone class="stack" on.files={if value.first() is some(file) { open_file(file) }}>
      <textarea
        aria-label="Rows"
        autofocus
        wrap="off"
        spellcheck="false"
        placeholder={example}
        value={edit @text}
      ></textarea>
      <div class="row">
        <uploads.FileButton
          class="small"
          accept=".csv,.tsv,.txt"
          multiple={false}
          on.files={if value.first() is some(file) { open_file(file) }}
        >
          "Open a CSV file…"
        </uploads.FileButton>
        if @text.is_blank() {
          <button type="button" class="ghost small" on.click={@text = example}>
            "Try the example"
          </button>
        }
      </div>
    </uploads.DropZone>
    if @unread_file is some(name) {
      <p class="alert danger" role="alert">
        "{name} can't be read. Save it as “CSV UTF-8”, or paste its cells."
      </p>
    }
    match @forecast {
      :refused(reason) => <Objection reason={reason}/>
      :allowed(plan) => if not @text.is_blank() { <PlanSummary plan={plan}/> }
    }
  </Modal>
}

view PlanSummary(plan: Plan) {
  <dl class="stats">
    <div><dt>"New products"</dt><dd>"{plan.report.added.size.with_commas()}"</dd></div>
    <div><dt>"Updated"</dt><dd>"{plan.report.updated.size.with_commas()}"</dd></div>
    <div><dt>"New categories"</dt><dd>"{plan.new_categories.with_commas()}"</dd></div>
    <div><dt>"Rows skipped"</dt><dd>"{plan.report.skipped.size.with_commas()}"</dd></div>
  </dl>
  if not plan.notes.is_empty() { <p class="old-columns">{plan.notes.join(" ")}</p> }
  if not plan.report.skipped.is_empty() {
    <ul class="skipped danger">
      for reason in plan.report.skipped row_height 22 { <li>{reason}</li> }
    </ul>
  }
  if not plan.warnings.is_empty() {
    <ul class="warnings warning">
      for at, warning in plan.warnings key at row_height 22 { <li>{warning}</li> }
    </ul>
  }
  if not plan.report.updated.is_empty() { <Consequences effect={plan.effect}/> }
  <ul class="arrivals">
    for path, found in plan.arrivals key path {
      incomplete = found.count(finding => not finding.gaps.is_empty())
      <li>
        <strong>{path}</strong>
        ": {found.size.with_noun("product", "products")}"
        if incomplete > 0 { <span class="warning">", {incomplete} with gaps"</span> }
      </li>
    }
  </ul>
  if not plan.fieldless_labels.is_empty() {
    <p class="muted waiting">
      "Some values will be set aside until a field allows them: {plan.fieldless_labels.join(", ")}. Attach those on the Fields tab."
    </p>
  }
  if not plan.disallowed_labels.is_empty() {
    <p class="muted disallowed">
      "Some values will be set aside, since their field doesn't allow them: {plan.disallowed_labels.join(", ")}."
    </p>
  }
}
