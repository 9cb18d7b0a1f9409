import test_tabs { css, open_tab }
import ./app
import ./steps { download, exported, go_to, preview_move, progress, seen, show }

with test_tabs

const readme: Str = embed "../../README.md"

// The lines of each of its fenced blocks.
fn blocks() -> List<List<Text>> {
  pieces = readme.split_text("```").list()
  List.filled_by(pieces.size / 2, at => pieces[2 * at + 1].lines()[1..].map(line => Text(line)))
}

test "the README's example runs as it's shown" {
  set_time_limit(120s)
  [sheet, verdict, revised, gaps] = blocks() else panic("the example has four blocks")
  tab = open_tab("/")
  tab.click("Start with my products")
  tab.paste("Rows", sheet.join("\n"))
  tab.click("Add to catalog")
  for (category, suggestion) in [("Furniture", "Width (1)"), ("Lamps", "Bulb type (2)")] {
    go_to(tab, category)
    show(tab, "Fields")
    tab.click(css(".suggested", text: suggestion))
    tab.click("Save field")
  }

  expect progress(tab) == "3 of 3 products complete"
  preview_move(tab, "Lamps", "Furniture")
  expect tab.texts(css(".verdict :is(h3, li)")) == verdict
  expect seen(tab, "summary strong") == "Width | Bulb type"
  expect seen(tab, ".shares > span") == "1 returned | 1 missing | 2 carried over"
  tab.click("Move")
  expect exported(tab) == revised
  expect download(tab, "Gaps to fill (CSV)").lines().map(line => Text(line)) == gaps
}
