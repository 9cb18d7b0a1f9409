# Shelfwise

A web page for whoever keeps a shop's catalog. Categories pass their fields down, and every move
shows which products would become incomplete before you make it. There's no server: the catalog
stays in your browser.

It's written in Stet, whose pages are experimental, and has only been tried in Chromium.

    stet run --watch    # serves it, and prints its address
    stet prove          # proves the claims
    stet test           # runs the tests, which need Chromium
    stet release        # writes the site to site/dist

## Using it

It opens on a sample shop. Try that, or choose **Start with my products**.

1. **Paste products** from a spreadsheet or a CSV file. The columns Name, SKU and Category (as in
   `Furniture > Lamps`) are understood, and any other is a value, such as `Width (cm)`.
2. **Attach fields** on a category's Fields tab: any text, one of a list, or a number with a unit
   and limits. Pasted values that have no field yet suggest one.
3. **Drag a category onto another,** or choose Move or Merge. The preview lists the values that
   carry over, convert, return or are set aside, and the products that would become incomplete.
4. **Split a crowded category** along one of the fields that divide it well.
5. **Fill the gaps,** and export the revised catalog and the gaps that are left. Only a backup has
   the fields' rules too.

Ctrl+Z undoes the last 100 changes, until you reload or another tab makes one.

## The rules, and what's proved

**Every product belongs to exactly one category.** It's proved that each product names one category
that exists, and that the categories form one tree, with no loops. A saved catalog is checked for
both as it's read.

**A value whose field no longer applies is set aside, and returns if the move is reversed.** Values
are kept as they were entered, and the fields only decide which are in use. It's proved that:
- No move, merge, split or removal of a field loses a product, or loses or rewrites a value.
- Once a category has been moved and moved back, every product and every category's fields are as
  they were. That the move back is accepted is only tested, and so is moving single products back.

**A child may narrow its parent's allowed values, but never widen them.** It's proved that in any
tree, a child has each of its parent's fields, requires it if the parent does, and allows no value
that the parent doesn't. That a child's narrowing takes effect, and that the editor refuses a wider
field, are only tested.

**A preview warns of exactly the products that would become incomplete.** That's proved of the list
that it's drawn from. A product is complete if each required field has a value that it allows.

The proofs cover calls that return, and take as given the code that says whether one field allows
one value. That code is only tested. So are unit conversion, the rest of a preview, splits'
proposals, pasting, exports, undo, saving and everything that's drawn.

## Where the brief is silent

- Fields with the same name are the same field, whatever their case, so a field can't be renamed.
- A value that its field doesn't allow is set aside too. Filling that gap replaces it.
- If a move puts a category under a stricter parent, it gets the values that both allow, or the
  parent's if they share none. Its own rule is kept for when it moves back.
- A merge keeps the destination's fields, and can add the other's as optional ones. Subcategories
  of the same name merge too. Only Undo reverses a merge.
- A bare number gets its field's unit when it's entered, or when that field is attached or gets a
  new unit, and never from a move or another edit of the field. If it got its unit later, a field
  that allows it bare still gets it bare. `1,250` isn't read as a number, since it could mean two.
- A pasted row updates the product with its SKU, or if it has no SKU, its name. Blank cells change
  nothing, and nor does a bare number that the product already has in some unit. A path can begin
  at any category whose name is unique.
- A category is crowded above 12 products of its own, which you can change. A field divides it well
  if at most three quarters of them stay together.
- A browser stores about 5 MB, and the page says so if a save fails. It has been tried with 3,000
  products.

## The code

site/src/rules has the rules and their claims, with no vars or views: start at catalog.stet and
change.stet. site/src/workspace.stet and dialogs.stet have the state, and site/src/views draws it.

It uses Stet's look, icons, tree_view, data_table, undo, uploads, dialog, toasts, tabs, menus,
tooltips, shortcuts and MultiSelect. It leaves two parts that might have fitted:
- extra/panes, since on a phone the tree and the category have to scroll as one page.
- data_table's grid, which edits a record's fixed fields, where a product's depend on its category.
