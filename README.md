# Shelfwise

Shelfwise is a web page for whoever keeps a shop's catalog. You paste your products, nest their
categories, and say which fields each category needs. Categories pass their fields down, and every
move shows which products would become incomplete before you make it. What comes out is a revised
catalog and a list of gaps to fill.

To start it, run `stet run --watch` in this folder, and open the address that it prints. It opens on
a sample shop, which you can try things on. There's no server, so your catalog stays in your
browser. The page is written in Stet, whose pages are experimental, and has only been tried in
Chromium.

## An example

**1. Paste a sheet.** Choose **Start with my products**, paste this, and choose **Add to catalog**.

```csv
SKU,Name,Category,Width (cm),Bulb type
F1,Oak desk,Furniture,120,
L1,Arc lamp,Lamps,40,E27
L2,Globe lamp,Lamps,,E14
```

**2. Attach fields.** Open Furniture, and go to its **Fields** tab. Under "Values with no field",
choose **Width (1)**. The page suggests a required number in centimeters, so choose **Save field**.
Then open Lamps, and do the same for **Bulb type (2)**. All three products are complete.

**3. Move a category.** With Lamps open, choose **Move…** and pick Furniture. You could also drag
one onto the other. Lamps would inherit Width, so the preview says:

```text
1 product would become incomplete
Globe lamp would lack Width
```

It also shows that both bulb types carry over, and that the Arc lamp's width, which had no field,
returns. Choose **Move**.

**4. Export the results.** Under **Export**, the revised catalog is:

```csv
SKU,Name,Category,Width,Bulb type,Set aside
F1,Oak desk,Furniture,120 cm,,
L1,Arc lamp,Furniture > Lamps,40 cm,E27,
L2,Globe lamp,Furniture > Lamps,,E14,
```

There's one gap to fill, which you can also do on the **Gaps** tab:

```csv
SKU,Name,Category,Field,Allowed,Problem
L2,Globe lamp,Furniture > Lamps,Width,centimeters,No value
```

## The words that it uses

- A category's **rule** for a field says whether it's required, and what it allows: any text, one of
  a list, or a number with a unit and limits.
- A value is **in use** if its product's category has a field for it, and that field allows it. Any
  other value is **set aside**. It stays with its product, and returns once a field allows it.
- A **gap** is a required field with no value in use. A product with a gap is **incomplete**.
- A rule is **held back** if it allows more than its parent's, as it may after a move. It's kept,
  but the parent's limits apply. A list that shares no value with its parent's is wholly held back.
- A **bare number** has no unit. It may be a shoe size, or a width whose unit was left out.
- A **join** makes two fields one, such as Color and Colour. A **match** says that one of a field's
  values means another, as Gray means Grey.

## What's proved, and what's only tested

| Subject | Proved for every catalog | Only tested |
|-|-|-|
| Categories | They form one tree, and each product is in exactly one. Moves, merges and splits put products where they should. | Which splits are proposed, and which fields a merge keeps |
| Fields | A child never allows a value that its parent doesn't. | That the editor refuses a wider rule |
| Values | Rearranging loses none, and they return when a move is reversed. | Which bare numbers get a unit |
| Previews | They find exactly the products that would become incomplete. | Their wording |
| Pasting | It touches nothing that its rows don't name. | That it adds or updates anything, and where |
| Gaps | A value that's accepted or allowed fills its gap. | Which values are accepted |
| Renames, joins and matches | They lose no value, and touch no other field. | Which value wins, and what's remembered |
| Exports | They have each product and each gap once. | The headings, and writing CSV |
| Saving, Undo, speed and all that's drawn | Nothing | Everything |

**Each rule below is only tested unless it's marked as proved.** The proofs don't rule out a crash
or a hang, or cover what a dialog or an export passes to the rules. They take as given whether one
field allows one value, how a number is read, rounded, shown or converted, whether two names match,
and a category's path and ancestors.

## The rules

### Moving, merging and splitting

- **Proved:** A move gives one category a new parent, and rewrites no product, name or rule. It's
  accepted unless it would break the tree, go nowhere, or leave a path unclear, as two siblings of
  one name would. Moving products to a category that exists is accepted, and moves no others.
- **Proved:** A merge puts a category's products and subcategories in its destination. A
  subcategory's products stay in it, or go to one of the same name there, and no other product
  moves. A merge that keeps no fields is accepted unless it would break the tree.
- Subcategories of one name always merge too. The destination keeps its fields, and can take the
  other's as optional ones, which may narrow its other subcategories. Only Undo reverses a merge.
- **Proved:** A split puts each part's products in a subcategory that's always new, with that
  part's name and field. No other product moves.
- A category is crowded above 12 products of its own, which you can change. It's then offered a
  split along a field that divides it well, which means that at most three quarters stay together.
- A split has at most eight parts, for the commonest values. The dialog calls the others rare, even
  if they're as common, and with very many values it may find no field that divides well.

### Values that are set aside

- **Proved:** No move, merge, split or removal of a field loses a product, or loses or rewrites a
  value. Attaching a field changes no value, except that it may give a bare number its unit.
- **Proved:** A category can be moved straight back, unless its old parent has another of its name.
  Every product and every category's fields are then as they were, and so they are when products
  are moved back. The one trace is that a bare number which was in use meanwhile counts as used.
- **Proved:** You can do other work in between. A value that was in use is in use again, and shown
  as it was, once its product is back in the same category, under the same ancestors, with the same
  rules for that field. That doesn't cover work that types or pastes over the value, pastes a row
  with a cell for that field and no SKU, deletes the product or replaces the catalog. Nor does it
  cover renaming, joining or matching that field.

### Fields

- Fields with the same name are the same field, whatever their case.
- **Proved:** A child has just its parent's fields and its own, requires each if either does, and
  allows no value that the parent doesn't. If their rules are of one kind and share a value, it
  allows exactly what both do.
- If they share none, or are of different kinds, such as a list and a number, the parent's applies.
- The editor refuses a rule that's wider than the parent's. A category's own rule can be saved as it
  is, which changes nothing, but one that's inherited or held back has to be edited first.
- Values with no field suggest one. If they include a code, such as 007 or an ISBN, that's text or a
  list, and not a number.

### Numbers and units

- A bare number gets its field's unit when it's entered, when that field is attached or gets a new
  unit, or when a join gives it a field. It never gets one from a move or another edit of the field.
- It then acts just as if it had been pasted with that unit. But if it was ever in use bare, a field
  that allows it bare still gets it bare. Older saves didn't record that, so their numbers count as
  used.
- **Proved:** Each change records which bare numbers are now in use, and attaching a field only
  keeps the bare form of those that count as used.
- A number field rounds a value to six decimal places, halves away from zero, before it checks its
  limits, which are rounded too. The value keeps all its places, and any text shows them.
- **Proved:** Under any text, or a number with no unit, a value in use that's all digits is shown
  and listed just as it's stored, as 007 is.
- Limits go by its amount. A number field tidies any other number, as it does 0.50 to 0.5.
- `1,250` isn't read as a number, since it could mean two. `1.250` is one and a quarter, even in a
  sheet with decimal commas.

### Previews

These are **proved** of the preview that each dialog asks for, a paste's included:
- If it offers a change, that's accepted, and gives the catalog that it describes.
- Of the products that you already have, it finds just those that would become incomplete, and those
  that would become complete. Each destination's badge has its preview's count.
- It's right about which values would carry over, convert, return, be set aside or be missing. To
  carry over is to stay in use, in the same unit. It has each value once, and only leaves out those
  that carry over in a product that doesn't move.

The values that it quotes, the fields that it says a product would lack, and its other counts and
notes are only tested. Only the dialogs for moving, merging, and saving or removing a field show the
list of values. So a join, a match or Allow can set an optional value aside without naming it, and a
paste doesn't show the values that it replaces.

### Pasting

**Proved:** A paste removes no product, alters no category, and adds none deeper than level 100,
where a top-level category is at level 1. It only changes a product's name, category or value if a
row about that product has a cell for it.

**Columns**
- A sheet comes from a spreadsheet or a CSV file. Name, SKU and Category are understood, and any
  other column is a value. In a sheet of one column, commas are part of the text.
- ID or Code can stand for SKU, and Product name, Product or Title for Name, unless the catalog has
  a field, a value or an old name like that.
- Only the first row is read as headings. A second row of them becomes a product, and the rows below
  it still go by the first.
- A heading's unit, as in `Width (in)`, only goes to a cell that's a number, or is made of digits,
  plain spaces and `. , + - – / x ×`. So `23 1/2` and `40-60` get it. With no warning, `23½`,
  `40 to 60`, `~40`, `<1`, `1.2E-3`, `−5` with a true minus sign and `1 250` with a narrow space
  don't.

**Which product a row is about**
- A row updates the product with its SKU, or if it has no SKU, its name. Case is ignored, so a row
  for X7aB updates x7Ab.
- A new product with no SKU gets the P- number after the highest that the catalog has ever had, made
  up or pasted, in either case. That's kept in saves and backups, and an older save goes on from the
  highest that it has. Undoing a paste frees its SKUs, and a new catalog starts at P-0001.

**Where it goes**
- A row's path, such as `Furniture > Tables`, is obeyed, even from an old sheet.
- A path can begin at any category whose name was unique before the paste. One that the same paste
  makes doesn't count. So if one row makes `Furniture > Tables`, a row with just `Tables` makes a
  top-level Tables, though in a later paste it would go in Furniture's.
- If the row's path is the end of its product's path, and doesn't begin at a top-level category, the
  product stays. For a new product, that's the open category's path.
- A row that would make a category too deep is skipped, and changes nothing. Only pasting has that
  limit, and a row may name a deeper category that's already there.

**What its cells do**
- A blank cell changes nothing. Where the row leaves its product under a list or any text, a filled
  cell replaces the value, whatever that looks like.
- Under a number field, or with no field, a bare number that the product already has in some unit
  changes nothing. The dialog names the product, the field and the value that stays, unless that's
  just what the cell means under its field. Giving a unit replaces it, and if the field is a number
  with no unit, typing the number does.
- If a row's filled cells give one field different values, the column with its current name wins, or
  else the leftmost, with a warning. They're compared as in a join, so 2.1 and 2.10 get no warning.
- The dialog only suggests attaching a field for a product that doesn't have it.

**Unclosed quotes**
- An unclosed quote joins the rows up to the next quote, such as an inch mark, into one cell. So a
  row is skipped if its SKU, name or category has a line break, even at its start or end. Any other
  cell, or a heading, keeps its line break and gets a warning. Either way, the dialog gives the row,
  the column and the number of lines.
- Swallowed rows aren't added as products, and if a value swallowed them, they're kept as its text.
  A name that really has two lines can't be pasted, and cells that a quote joins within one line get
  no warning.

### Filling gaps, and allowing a value

- **Proved:** Filling gaps, editing a product or deleting some leaves every other product and value
  as it was, including those that are set aside. A value that the Gaps tab accepts fills its gap.
- Filling a gap replaces the value that its field didn't allow, so that one doesn't return. Saving a
  blank leaves a set-aside value. An entry that isn't saved may go when you change section.
- A gap whose value isn't in its field's list has **Allow…**. No other gap does. The dialog first
  names each list that would get the value, and the products that would become complete or
  incomplete.
- **Proved:** Once a value is allowed, its product uses it, and so does each other in that category
  that has it, in any case. No product moves, no value is rewritten, and no other field changes.
  The only rules that change are lists at or above that category which lacked the value, and each
  gains it at its end, as the product spells it.
- Every such list gains it, unless it's wholly held back. A subcategory still shows its values in
  its parent's order and spelling.
- If a list that's wholly held back has the value already, that's now its first in common with its
  parent's, which narrows it. That's the only way that Allow can make a product incomplete.

### Renaming and joining fields

Renames, joins and matches are on the Fields tab, and cover the whole catalog, values that are set
aside included. Each dialog says what it touches: the categories whose own rules it changes, and the
products whose values it changes or that its preview names. It's **proved** that none moves or
loses a product or a category, or touches another field.

- A rename follows a new field's naming rules, and may change just the case. Renaming to a name that
  the catalog already has is a join.
- **Proved:** Any other rename changes just the name, of each rule and each value. If you move a
  category, rename a field that way and move the category back, each of its values is in use just if
  it was, and is shown as it was.
- **Proved:** After a join, each category that had either field has just the new one, which is
  required if either was. Each value is left under the old name as it was, or put under the new
  name. There it may gain a unit, give way to an equal value, or be replaced by a remembered match.
- A join keeps each category's rule. Where both are attached, two lists are pooled, the new name's
  values first, and otherwise the new name's rule stays.
- A product's two values become one if they're equal, ignoring case or as quantities to their last
  place. That goes for text too, so 2.1 and 2.10 become one and the dialog doesn't list them, but a
  code such as 007 isn't 7.
- Of two equal values, the new name's is kept, unless a rule allows only the other. If one rule
  allows only 1.2 m and another only 120 cm, they count as different, so that neither is lost.
- If they differ, you choose which name's values win. The losers are set aside under the old name,
  as values with no field, which later renames and matches of the field leave alone.
- You can rename the losers, which leaves the old name with its field, or forget the old name and
  attach a field for them. Renaming the field back joins it to them again.
- A value that a move set aside still returns, unless a join outvoted it or changed its rule.
- After a join both fields' matches apply, and one's can lead on to the other's. A match of the old
  name's is dropped if the new name's give that value another meaning, or if it would lead in a
  circle.

### Matching values

- A match replaces one whole value of a text or list field, ignoring case, and leaves no duplicate
  in a list.
- **Proved:** It respells that field's lists and values, and a list then allows the match of each
  value that it allowed. If you move a category, match a value and move the category back, the value
  is in use if every rule that it came under was text or a list that allowed it.
- A match may give a child's list its first value in common with its parent's. That narrows it, and
  so may set a value aside or keep one from returning.

**A match never replaces a number**
- **Proved:** A match from a value that reads as a number, with a unit or without, is refused if the
  field is a number in any category, even one whose rule is held back.
- A field that remembers such a match can't become a number, by a new rule or a join. A join that
  drops the only number rule is refused too, if the match would replace a number that's under it.
  That's checked on each saved rule and join, and it's only tested that other changes can't do so.
- The dialog names the categories, or the matches to forget before you can go on.
- An older save may have both, and there the match goes on replacing the number until you forget it.
  Anything in that save can be changed, except that that field can't be joined to another.
- The page can't tell that a value with no field is a shoe size, so a match still replaces that.

### Old names and values

- They're remembered, in saves and backups too, until you forget them on the Fields tab. A sheet's
  column or cell, or a typed value, is read as the current one. A change of case isn't remembered.
- No other field may take an old name. No list of that field may take an old value, by its editor or
  by Allow, and no match may be from or to one. But you may rename or match back.
- They outlast their field's last rule and value. They're then listed at the foot of the Fields tab,
  and apply to the next field of that name.
- **Proved:** Forgetting one changes no product and no rule.

### Exports

- **Proved:** The revised catalog has exactly one row for each product, with its name, its category
  and each value that's in use. The list of gaps has each gap once, and no other.
- The revised catalog is for another system, so SKUs are written plainly and conversions are
  rounded. Its "Set aside" column isn't read back. Only a backup has the fields' rules too.
- Exports put a ' before a cell that a spreadsheet might run, even a SKU, as in `'-A1`, `'+Halle`
  and `'-18 mm`. This page reads those back without it, but another system may keep it.

### Saving and Undo

- Ctrl+Z undoes the last 100 changes, one at a time, until you reload or another tab makes one.
- Undo and Redo never replace what another tab has saved since. They're disabled then, or if this
  tab has work that it couldn't save, they refuse and say why.
- A browser stores about 5 MB, and the page says so if a save fails. That work stays on the screen,
  so you can export a backup. If another tab saves meanwhile, this one saves no more until it's
  reloaded.
- A save is checked as it's read, for one tree and a category for each product. Old saves aren't
  repaired.

### Size and screens

- It has been tried with 3,000 products. With 1,000, and a list of 300 values that five departments
  narrow, a move's preview and badges come within five seconds, and any other step within two.
- The map draws twelve levels below the open category, and 120 products in each category.
- On a narrow screen, toasts move to the top while a dialog is open, to keep clear of its buttons.

## The code

    stet prove          # proves the claims
    stet test           # runs the tests, which need Chromium
    stet test --scripts # also times a large shop, in test/large_shop.py, which needs Python 3
    stet release        # writes the site to site/dist

site/src/rules has the rules and their claims, with no vars or views. Start at catalog.stet, and at
change.stet, which leads to each kind of change.

- Previews are in impact.stet, which rewording.stet and paste_plan.stet add to.
- A paste goes through sheet.stet, and then paste.stet and its steps in paste/.
- value.stet explains bare numbers, and number_guard.stet why a match never replaces a number.
- reversal.stet, homecoming.stet, badges.stet and lemmas/ are only proofs.

In site/src, workspace.stet and dialogs.stet have the state, saved_catalog.stet stores it, and
views/ draws it. The page's tests share steps.tests, and the rules' share helpers.tests.

plain_shop.tests is a slow, plain model that shares no code with the rules. runs.tests takes long
random runs of changes on both, and compares what's refused, where each product is, which values are
in use, and the preview.

The page uses Stet's look, icons, tree_view, data_table, undo, uploads, dialog, toasts, tabs, menus,
tooltips, shortcuts, Combobox and MultiSelect. It leaves two parts that might have fitted:
- extra/panes, since on a phone the tree and the category have to scroll as one page.
- data_table's grid, which edits a record's fixed fields, where a product's depend on its category.
