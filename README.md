# Shelfwise

A web page for whoever keeps a shop's catalog. Categories pass their fields down, and every move
shows which products would become incomplete before you make it. There's no server: the catalog
stays in your browser.

It's written in Stet, whose pages are experimental, and has only been tried in Chromium.

    stet run --watch    # serves it, and prints its address
    stet prove          # proves the claims
    stet test           # runs the tests, which need Chromium
    stet test --scripts # also times a large shop in Chromium, which needs Python 3
    stet release        # writes the site to site/dist

## Using it

It opens on a sample shop. Try that, or choose **Start with my products**.

1. **Paste products** from a spreadsheet or a CSV file. The columns Name, SKU and Category (as in
   `Furniture > Lamps`) are understood, and any other is a value, such as `Width (cm)`.
2. **Attach fields** on a category's Fields tab: any text, one of a list, or a number with a unit
   and limits. Pasted values that have no field yet suggest one.
3. **Drag a category onto another,** or choose Move or Merge. The preview lists the values that
   carry over, convert, return or are set aside, and the products that would become incomplete.
4. **Split a crowded category** along one of the fields that divide it well.
5. **Rename, join or match** on the Fields tab, where suppliers have different words for one thing.
   Renaming to a name that's in use joins the two. The old words are remembered for later sheets.
6. **Fill the gaps,** or allow a value that its list lacks. Export the revised catalog and the gaps
   that are left. Only a backup has the fields' rules too.

Ctrl+Z undoes the last 100 changes, until you reload or another tab makes one. Undo and Redo never
replace what another tab has saved since. They're disabled then, or if this tab has work that it
couldn't save, they refuse and say why. That work stays on the screen, so you can export a backup.

## The rules, and what's proved

**Every product belongs to exactly one category.** It's proved that each product names one category
that exists, and that the categories form one tree, with no loops. A saved catalog is checked for
both as it's read.

**Moves, merges and splits do what they say.** It's proved, of the function that the page calls:
- A move gives one category a new parent, and rewrites no product, name or rule. It's accepted
  unless it would break the tree, go nowhere, or leave a path unclear, as two siblings of one name
  would.
- Moving products to a category that exists is accepted, and moves those products and no others.
- A merge puts a category's products and subcategories in its destination. A subcategory's products
  stay in it, or go to the one of the same name that it merges with. No other product moves. A merge
  that keeps no fields is accepted unless it would break the tree.
- A split puts each part's products in a new subcategory, with that part's name and field. No other
  product moves.

It's only tested that a split, or a merge that keeps fields, is accepted, which fields a merge
keeps, and that subcategories of one name always merge.

**A value whose field no longer applies is set aside, and returns if the move is reversed.** Values
are kept as they were entered, and the fields only decide which are in use. It's proved that:
- No move, merge, split or removal of a field loses a product, or loses or rewrites a value.
- Attaching a field changes no value, except that it may give its unit to a bare number, which is
  one with no unit. The bare form is kept too, but only if it counts as having been in use.
- Each change records which bare numbers are now in use.
- A category can be moved straight back, unless its old parent has another of its name. Then every
  product and every category's fields are as they were. So they are when products are moved back.
  The one trace is that a bare number which was in use while it was away now counts as used.
- You can do other work in between. A value that was in use is in use again, and shown as it was,
  once its product is back in the same category, under the same ancestors, with the same rules for
  that field. That doesn't cover work that types or pastes over the value, renames, joins or matches
  that field, deletes the product or replaces the catalog. Nor does it cover pasting a row that has
  a cell for that field and no SKU.

It's only tested that a new bare number starts out as unused, and which numbers get a unit. So is
what attaching or removing a field, or adding or renaming a category, does to the tree.

**Renaming, joining and matching lose no value.** It's proved that none of them moves or loses a
product or a category, or touches another field's rules or values, and that:
- A rename that isn't a join changes just the name, of each rule and each value.
- A join leaves each value under the old name as it was, or puts it under the new name. There it may
  gain a unit, give way to an equal value, or be replaced by a match that either field remembers.
  Each category that had either field has just the new one, which is required if either was.
- A match respells that field's lists and values, and a list then allows the match of each value
  that it allowed.
- A new match from a number is refused if any category's rule for the field is a number.
- If you move a category, rename a field without joining it, and move the category back, each value
  of that field is in use just if it was, and is shown as it was. With a match in place of the
  rename, it's in use if every rule that it came under was text or a list that allowed it.
- Forgetting an old name or value changes no product and no rule.

That no field gets both a number rule and a remembered match from a number is checked each time a
rule is saved or two fields are joined. That no other change does so is only tested.

It's only tested that they're accepted, which values are equal, which one wins, which unit a number
gets, which rule a join keeps, that a value returns after a join, and that a match replaces just the
one value and leaves no duplicate. So are the categories that a refusal names, which old names and
values are remembered, that other changes keep them, and how sheets and entries use them.

**An allowed value is in use.** It's proved that once a value has been allowed, its product uses it,
so that gap is gone. Each other product in that category that has it, in capitals or not, uses it
too. No product moves, no value is rewritten, and no other field changes. The only rules that change
are lists at or above the product's category that lacked the value, and each gains it at its end.

It's only tested that it's offered and accepted for just the right gaps, that the dialog names the
lists, and what it does to products in other categories. Rarely, it can set another product's value
aside, as "Allowing a value" explains below.

**Entering values touches nothing else.** It's proved that:
- Filling gaps, editing a product or deleting some leaves every other product and value as it was,
  including those that are set aside.
- A value that's accepted on the Gaps tab does fill its gap.
- A paste removes no product, alters no category, and adds none deeper than level 100. It only
  changes a product's name, category or value if a row about that product has a cell for it.

It isn't proved that a paste adds or updates anything. It's only tested that each cell takes effect,
or else the dialog names the value that stays. Also only tested are how text becomes rows, which
rows are skipped or warned of, and where a row's product is filed. Tests alone check that a valid
entry is accepted and stored as it was typed, that saving a blank leaves a set-aside value, and that
a made-up SKU isn't a deleted product's.

**A child may narrow its parent's allowed values, but never widen them.** It's proved that after
any change, a child has just its parent's fields and its own, requires each if either does, and
allows no value that the parent doesn't. If their rules are of one kind and share a value, it allows
exactly what both do. That the editor refuses a wider field is only tested.

**A preview says exactly which products would become incomplete.** It's proved of the preview that
each dialog asks for, a paste's included:
- If it offers a change, that's accepted, and gives the catalog that it describes.
- Of the products that you already have, it finds just those that would become incomplete, and those
  that would become complete.
- It's right about which values would carry over, convert, return, be set aside or be missing. It
  has each once, and only leaves out those that carry over in a product that doesn't move. To carry
  over is to stay in use, in the same unit.
- The count beside each destination is the number that its preview would give.

Only the dialogs for moving, merging, and saving or removing a field show that list of values. So a
join, a match or Allow can set an optional value aside without naming it, and a paste doesn't show
the values that it replaces.

A preview's wording and the values that it quotes are only tested. So are the fields that it says a
product would lack, its notes on rules that a parent holds back, a paste's counts and its new
products' gaps, what it says a rename or a match touches, and a join's two values.

**The results are whole.** It's proved that the revised catalog has exactly one row for each
product, with its name, its category and each value that's in use, and that the list of gaps has
each gap once, and no other. A gap is a required field with no value that it allows. Under any text
or a number with no unit, a value in use that's all digits is shown and listed just as it's stored.
The headings, the "Set aside" column, a gap's wording, and turning those lists into CSV are only
tested.

**Where the proofs stop.** They don't rule out a crash or a hang. They take as given the code that
says whether one field allows one value, how a number is read, rounded, shown or converted, whether
two names match, and a category's path and ancestors. That code is only tested. So are splits'
proposals, the counts in the tree, undo, saving, speed, what the dialogs and exports pass to the
rules, and all that's drawn.

runs.tests takes long random runs of changes, with lists, numbers, limits, units, joins, matches and
allowed values, on both the catalog and a plain model that shares no code with it. After each one,
it compares what's refused, where each product is, which values are in use, and the preview.

## What the owner has settled

- Filling a gap replaces the value that its field didn't allow, so that one doesn't return.
- The revised catalog is for another system, so SKUs are written plainly, but for the ' that
  "Limits" describes. Conversions are rounded, and "Set aside" isn't read back.
- A row's path is obeyed, even from an old sheet.
- A split doesn't reuse a subcategory.
- A merge's kept fields may narrow other subcategories. Only Undo reverses a merge.
- The parent's rule applies where a list meets a number.
- A match may give a child's list its first value in common with its parent's, and so narrow it.
- Allow adds its value to the lists above too, and names them.
- Crowded means over 12, old saves aren't repaired, and an unsaved entry may go when you change
  section.

## Renaming, joining and matching

Each covers the whole catalog, values that are set aside included, and is one Undo step. None may
lose a value, let a child widen its parent, or stop a value that a move set aside from returning,
unless a join outvoted it or changed its rule, or a match narrowed its list.

- **A rename** follows a new field's naming rules, and may change just the case.
- **A join** keeps each category's rule. Where both are attached, two lists are pooled, the new
  name's values first, and otherwise the new name's rule stays. It's required if either was. A bare
  number that had no field gets its new field's unit.
- A product's two values become one if they're equal, ignoring case or as exact quantities.
  Otherwise you choose which name's values win, and the loser is set aside under the old name.
- **A match** replaces one whole value of a text or list field, ignoring case, in its lists and
  products. After a join both fields' matches apply, and the new name's win a conflict.
- A match from a value that reads as a number, with a unit or without, is refused if the field is a
  number in any category, even one whose rule is held back. The dialog names those categories.
- Nor can a field that remembers such a match become a number, by a new rule or a join. A join that
  drops the only number rule is refused too, if the match would replace a number that's under it.
  The dialog names those matches, and forgetting them lets you go on.
- An older save that has both still opens, and there the match goes on replacing the number until
  you forget it. Anything in it can be changed, except that that field can't be joined to another.
- **Old names and values are remembered,** in saves and backups too, until you forget them on the
  Fields tab. A sheet's column or cell, or a typed value, is read as the current one. No other field
  may take an old name, and no list of that field an old value, but you may rename or match back.
- If a row's columns give one field different values, the current name's wins, or else the leftmost,
  with a warning. Blank cells don't count.

## Allowing a value

A gap whose value isn't in its field's list has **Allow…**, which is one Undo step. Afterward that
gap is gone, and the product has the value in use. It moves no product, rewrites no value, and
touches no other field. It isn't offered for a number field, or for a gap with no value.

- The value goes, as the product spells it, at the end of the list that its category uses: its own,
  or else the one that it inherits. Every product there with that value, in any case, then uses it.
- Each list above that lacks it gets it too, and a list that has it stays as it is. A subcategory
  still shows its values in its parent's order and spelling.
- A list that's wholly held back, since it shares no value with its parent's, isn't in use and gets
  nothing. If it has the value already, that's now their first in common, which narrows it as a
  match would. That's the only way that Allow can make a product incomplete.
- The dialog first names each list, and the products that would become complete or incomplete.
- An old value is refused, as it is by the field's editor, until you forget it.

## Limits

- The page can't tell that a value with no field is a shoe size, so a match still replaces that.
- A heading's unit, as in `Width (in)`, only goes to a cell that's a number, or is made of digits,
  plain spaces and `. , + - – / x ×`. So `23 1/2` and `40-60` get it. With no warning, `23½`,
  `40 to 60`, `~40`, `<1`, `1.2E-3`, `−5` with a true minus sign and `1 250` with a narrow space
  don't.
- A join compares even text as quantities, so 2.1 and 2.10 become one value, and the dialog doesn't
  list them. Nor is there a warning if a row has them in two columns for one field.
- Exports put a ' before a cell that a spreadsheet might run, as in `'-A1`, `'+Halle` and `'-18 mm`.
  This page reads those back without it, but another system may keep it.
- `1.250` is one and a quarter, even in a sheet with decimal commas.
- Only the first row is read as headings. A second row of them becomes a product, and the rows below
  it still go by the first.
- The case of SKUs is ignored, so a row for X7aB updates x7Ab.
- A split has at most eight parts, for the commonest values. The dialog calls the others rare, even
  if they're as common, and with very many values it may find no field that divides well.

## Where the brief is silent

- Fields with the same name are the same field, whatever their case.
- In a join, quantities are compared to their last place, and a code such as 007 isn't 7. Of two
  equal values, the new name's is kept, unless a rule allows only the other. If one rule allows only
  1.2 m and another only 120 cm, they count as different, so that neither is lost.
- A join's losers are values with no field, which later renames and matches of the field leave
  alone. You can rename them, or forget the old name and attach a field. Renaming them leaves the
  old name with its field, and renaming that field back joins it to them again.
- A match from an old value is refused, and so is one to an old value, unless that's matching back.
  A change of case isn't remembered.
- After a join, one field's match can lead on to the other's. A match of the old name's is dropped
  if the new name's give that value another meaning, or if it would lead in a circle.
- A change touches the categories whose own rules it changes, and the products whose values it
  changes or that its preview names.
- Old words outlast their field's last rule and value. They're then listed at the foot of the Fields
  tab, and apply to the next field of that name.
- A value that its field doesn't allow is set aside too.
- If a move puts a category under a stricter parent, it gets the values that both allow, or the
  parent's if they share none or are of different kinds, such as a list and a number. Its own rule
  is kept for when it moves back.
- A merge keeps the destination's fields, and can add the other's as optional ones. Subcategories
  of the same name merge too.
- A bare number gets its field's unit when it's entered, or when that field is attached or gets a
  new unit, and never from a move or another edit of the field. It then acts just as one that was
  pasted with that unit. But if it was ever in use bare, as a shoe size is, a field that allows it
  bare still gets it bare. Older saves didn't record that, so their numbers count as used.
- A number field rounds a value to six decimal places, halves away from zero, before it checks its
  limits, which are rounded too. The value keeps all its places, and any text shows them.
- In a number field with no unit, an allowed value that's all digits is shown and exported as it was
  entered, as 007 is. Limits go by its amount, and any other number is tidied, as 0.50 is to 0.5.
- `1,250` isn't read as a number, since it could mean two.
- Values that include a code, such as 007 or an ISBN, suggest text or a list, and not a number.
- A pasted row updates the product with its SKU, or if it has no SKU, its name. Blank cells change
  nothing. A path can begin at any category whose name is unique. If it's the end of its product's
  path, and doesn't begin at a top-level category, the product stays. For a new product, that's the
  open category's path.
- Where a row leaves its product under a list or any text, a filled cell replaces the value,
  whatever that looks like. Under a number field, or with no field, a bare number that the product
  already has in some unit changes nothing.
- The dialog then names the product, the field and the value that stays, unless that's just what the
  cell means under its field. Giving a unit replaces it. If the field is a number with no unit,
  typing the number does.
- The paste dialog only suggests attaching a field for a product that doesn't have it.
- A new product with no SKU gets the P- number after the highest that the catalog has ever had,
  made up or pasted, in either case. That's saved, and goes with a backup. An older save goes on
  from the highest that it has. Undoing a paste frees its SKUs, and a new catalog starts at P-0001.
- An unclosed quote joins the rows up to the next quote, such as an inch mark, into one cell. So a
  row is skipped if its SKU, name or category has a line break, even at its start or end. Any other
  cell, or a heading, keeps its line break and gets a warning. Either way, the dialog gives the row,
  the column and the number of lines.
- That rule can't tell a stray quote from a line break that was meant. Swallowed rows aren't added
  as products, and if a value swallowed them, they're kept as its text. A name that really has two
  lines can't be pasted, and cells that a quote joins within one line get no warning.
- ID or Code can stand for SKU, and Product name, Product or Title for Name, unless the catalog has
  a field, a value or an old name like that. In a sheet of one column, commas are part of the text.
- A category is crowded above 12 products of its own, which you can change. A field divides it well
  if at most three quarters of them stay together.
- A top-level category is at level 1. A pasted row that would make one deeper than level 100 is
  skipped, and changes nothing. Nothing else has that limit, and a row may name a deeper category
  that's already there.
- A category's own rule can be saved as it is, which changes nothing. An inherited one, or one
  that's held back, has to be edited first.
- On a narrow screen, toasts move to the top while a dialog is open, to keep clear of its buttons.
- The map draws twelve levels below the open category.
- If another tab saves while this one has unsaved work, this one saves no more until it's reloaded.
- A browser stores about 5 MB, and the page says so if a save fails. It has been tried with 3,000
  products.
- With 1,000 products and a list of 300 values that five departments narrow, a move's preview and
  badges come within five seconds, and any other step within two. test/large_shop.py times that.

## The code

site/src/rules has the rules and their claims, with no vars or views: start at catalog.stet and
change.stet. There, reversal.stet, homecoming.stet, badges.stet and lemmas/ are only proofs.
site/src/workspace.stet and dialogs.stet have the state, and site/src/views draws it.

It uses Stet's look, icons, tree_view, data_table, undo, uploads, dialog, toasts, tabs, menus,
tooltips, shortcuts, Combobox and MultiSelect. It leaves two parts that might have fitted:
- extra/panes, since on a phone the tree and the category have to scroll as one page.
- data_table's grid, which edits a record's fixed fields, where a product's depend on its category.
