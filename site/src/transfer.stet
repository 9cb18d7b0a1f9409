// Takes the catalog out of the page, and brings a whole one in.
import browser
import json
import widgets/dialog
import widgets/toasts
import ./dialogs
import ./rules/catalog { Catalog }
import ./rules/exports
import ./rules/sample
import ./rules/taxonomy { root }
import ./workspace

pub fn download_catalog() {
  Files.download(File([exports.catalog_csv(workspace.shop)], "catalog.csv"))
}

pub fn download_gaps() {
  Files.download(File([exports.gaps_csv(workspace.shop)], "gaps.csv"))
}

pub fn download_backup() {
  Files.download(File([json.encode(workspace.shop)], "shelfwise.json"))
}

pub action restore_backup(file: File) {
  restart if running

  text = await Files.read_text(file)
  if json.try_decode<Catalog>(text else "") is some(restored) {
    replace_catalog(restored, "Opened the backup.")
  } else {
    toasts.show("That file isn't a Shelfwise backup, or it's damaged.", kind: :error)
  }
}

// It asks first if there's work to lose, since Undo doesn't outlast a reload.
action replace_catalog(other: Catalog, news: Text) {
  skip if running

  if not workspace.is_sample and not workspace.shop.is_empty() {
    detail =
      "Its categories, fields and products will go. You can undo that until you leave the page."
    if not await dialog.confirm(
      "Replace this catalog?",
      detail: detail,
      accept: "Replace",
      is_destructive: true,
    ) {
      return
    }
  }

  workspace.apply(:replace(other), news)
  workspace.go_to(root)
  if other.is_empty() { dialogs.open(:paste(root)) }
}

pub fn start_empty() { replace_catalog(Catalog(), "Started an empty catalog.") }

pub fn open_sample() { replace_catalog(sample.shop(), "Opened the sample shop.") }
