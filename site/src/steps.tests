// Steps and readings that the page's tests share.
import test_tabs { BrowserTab, css, open_tab }

pub fn open_at(category: Str) -> BrowserTab {
  tab = open_tab("/")
  go_to(tab, category)
  tab
}

pub fn go_to(tab: BrowserTab, category: Str) { tab.click(css(".categories .name", text: category)) }

pub fn show(tab: BrowserTab, section: Str) { tab.click(css("[role=tab] span", text: section)) }

pub fn pick(tab: BrowserTab, destination: Str) {
  tab.click(css(".destinations .name", text: destination))
}

// The text of each element that matches, with bars between them.
pub fn seen(tab: BrowserTab, selector: Str) -> Text { tab.texts(css(selector)).join(" | ") }

pub fn progress(tab: BrowserTab) -> Text { seen(tab, ".completeness p") }

pub fn open_empty() -> BrowserTab {
  tab = open_tab("/")
  tab.click("Start with my products")
  tab.click("Cancel")
  tab
}

// Leaves the dialog open.
pub fn preview_paste(tab: BrowserTab, text: Str) {
  tab.click("Paste products")
  tab.paste("Rows", text)
}

pub fn add_products(tab: BrowserTab, text: Str) {
  preview_paste(tab, text)
  tab.click("Add to catalog")
}

// With no unit, it's any text.
pub fn add_field(tab: BrowserTab, category: Str, name: Str, unit: Str? = none, most: Str = "") {
  go_to(tab, category)
  show(tab, "Fields")
  tab.click("New field…")
  tab.type("Field name", name)
  if unit is some(label) {
    tab.type("Kind of value", "A number")
    tab.type("Unit", label)
    tab.type("Most", most)
  }

  tab.click("Save field")
}

pub fn delete_every_product(tab: BrowserTab) {
  show(tab, "Products")
  tab.click(css("thead [type=checkbox]"))
  tab.click("Delete selected")
}

// The text of the file that this item of the Export menu gives.
pub fn download(tab: BrowserTab, item: Str) -> Text {
  tab.click("Export")
  tab.click(item)
  files = tab.downloads()
  files[files.size - 1].text()
}

// The lines of the revised catalog.
pub fn exported(tab: BrowserTab) -> List<Text> {
  download(tab, "Revised catalog (CSV)").lines().map(line => Text(line))
}

pub fn backup(tab: BrowserTab) -> Text { download(tab, "Backup, with fields (JSON)") }

// The page may then ask whether to replace its catalog.
pub fn open_backup(tab: BrowserTab, text: Str) {
  tab.add_file("backup.json", "application/json", text.bytes)
  tab.click("Open")
  tab.type(css("input[type=file]"), "backup.json")
}

pub fn add_list(tab: BrowserTab, category: Str, name: Str, choices: Str, is_required: Bool = true) {
  go_to(tab, category)
  show(tab, "Fields")
  tab.click("New field…")
  tab.type("Field name", name)
  tab.type("Kind of value", "One of a list")
  tab.type("Allowed values", choices)
  if not is_required { tab.click("Required") }
  tab.click("Save field")
}

// Leaves the dialog open.
pub fn preview_move(tab: BrowserTab, category: Str, destination: Str) {
  go_to(tab, category)
  tab.click("Move…")
  pick(tab, destination)
}

pub fn move(tab: BrowserTab, category: Str, destination: Str) {
  preview_move(tab, category, destination)
  tab.click("Move")
}

// Leaves the dialog open.
pub fn preview_merge(tab: BrowserTab, category: Str, heir: Str) {
  go_to(tab, category)
  tab.click("Merge…")
  pick(tab, heir)
}

// Leaves the dialog open.
pub fn preview_rename(tab: BrowserTab, category: Str, from: Str, to: Str) {
  go_to(tab, category)
  show(tab, "Fields")
  tab.click("Rename {from}")
  tab.type("New name", to)
}

// What a rename or a match touches, and which products would become incomplete or complete.
pub fn outlook(tab: BrowserTab) -> Text { seen(tab, ".reach, .verdict :is(h3, p, li)") }

pub fn open_sofa_shop() -> BrowserTab {
  tab = open_empty()
  add_products(
    tab,
    "SKU,Name,Category,Colour,Color\nA1,Oslo,Sofas,Grey,\nA2,Bergen,Sofas,Green,\nB1,Loft,Couches,,Gray\nB2,Den,Couches,,Navy",
  )
  add_list(tab, "Sofas", "Colour", "Grey, Green")
  add_list(tab, "Couches", "Color", "Gray, Navy")
  tab
}

// Sofas has both Colour and an optional Color.
pub fn open_merged_sofa_shop() -> BrowserTab {
  tab = open_sofa_shop()
  preview_merge(tab, "Couches", "Sofas")
  tab.click("Give Sofas these as optional fields: Color")
  tab.click("Merge")
  tab
}

// Leaves the dialog open.
pub fn preview_match(tab: BrowserTab, category: Str, label: Str, from: Str, to: Str) {
  go_to(tab, category)
  show(tab, "Fields")
  tab.click("Match a value of {label}")
  tab.type("This value", from)
  tab.type("Means", to)
}

// Sofas has one Colour, in which Gray has been matched to Grey.
pub fn open_matched_sofa_shop() -> BrowserTab {
  tab = open_merged_sofa_shop()
  preview_rename(tab, "Sofas", "Color", "Colour")
  tab.click("Join")
  preview_match(tab, "Sofas", "Colour", "Gray", "Grey")
  tab.click("Match")
  tab
}

// Size is a number in Shoes, and a list in Shirts that lacks both of its products' values.
pub fn open_size_shop(shoe_unit: Str) -> BrowserTab {
  tab = open_empty()
  add_products(
    tab,
    "SKU,Name,Category,Size\nS1,Clog,Shoes,40\nT1,Tee,Shirts,40\nT2,Vest,Shirts,Medium",
  )
  add_field(tab, "Shoes", "Size", unit: shoe_unit)
  add_list(tab, "Shirts", "Size", "S, M")
  tab
}
