// The categories in the form that extra/tree_view draws, whose ids are text.
import extra/viewers/trees
import ../rules/taxonomy { CategoryId, Taxonomy }

pub fn of(tree: Taxonomy, ids: [CategoryId]) -> trees.Tree {
  trees.from_records(
    ids,
    id => trees.Item { id: "{id}", label: tree.name(id), starts_open: true },
    id => tree.parent(id).map(parent => "{parent}"),
  )
}

pub fn category(row_id: Str) -> CategoryId {
  row_id.to_int() else panic("a row's id is a category's")
}
