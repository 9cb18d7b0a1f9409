part of paste

proof fn one_more_row(
  after: Catalog,
  so_far: Catalog,
  before: Catalog,
  rows: [Row],
  at: Int,
  sku: Sku,
  category: CategoryId,
) {
  require 0 <= at < rows.size
    and is_paste_of(so_far, before, rows)
    and is_stocking_of(after, so_far, sku, rows[at], category)
  require if before.products.get(sku) is some(was) { is_about(rows[at], sku, was) }
  require if before.products.has(sku)
      and so_far.products.get(sku) is some(was)
      and rows[at].path.is_empty() {
    category == was.category
  }

  claim is_paste_of(after, before, rows)
}
