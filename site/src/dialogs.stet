// Which dialog is open. There's one at most.
import ./rules/allowing
import ./rules/catalog { Catalog }
import ./rules/change { Change }
import ./rules/field { Key, key_of }
import ./rules/field_form { FieldForm }
import ./rules/product { Sku }
import ./rules/relocation { Relocation }
import ./rules/taxonomy { CategoryId }
import ./workspace

pub type Request =
  | relocate(Relocation, to: CategoryId?)
  | add_category(parent: CategoryId)
  | rename(CategoryId)
  | split(CategoryId)
  | paste(home: CategoryId)
  | add_field(CategoryId, FieldForm)
  | edit_field(CategoryId, Key)
  | remove_field(CategoryId, Key)
  | rename_field(label: Text)
  | match_value(label: Text, start: Text)
  | allow_value(Sku, Key)
  | product(Sku)

var requested: Request? = none

// An Undo, or another tab, may remove what a dialog is about.
live is_orphaned = @requested is some(request) and not request.has_subject_in(workspace.shop)

pub live showing = if @is_orphaned { none } else { @requested }

task forget_orphan {
  run while @is_orphaned

  close()
}

pub fn open(take request: Request) { @requested = request }

pub fn close() { @requested = none }

// Makes the dialog's change, and closes it unless that's refused.
pub fn finish(change: Change, news: Str) {
  if workspace.apply(change, news) { close() }
}

fn Request.has_subject_in(self, shop: Catalog) -> Bool {
  match self {
    :relocate(:category(id) | :merge(id), _) => shop.tree.has(id)
    :add_category(id) | :rename(id) | :split(id) | :paste(id) | :add_field(id, _) =>
      shop.tree.has(id)
    :edit_field(id, key) | :remove_field(id, key) =>
      shop.tree.has(id) and shop.tree.fields(id).has(key)
    :rename_field(label) | :match_value(label, _) => shop.has_label(key_of(label))
    :allow_value(sku, key) => allowing.unlisted_value(shop, sku, key) is not none
    :product(sku) => shop.products.has(sku)
    :relocate(:products(skus), _) => skus.all(sku => shop.products.has(sku))
  }
}
