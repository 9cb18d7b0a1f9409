# Reviews

## 2027-01-08, of 06d056f

I read the rules and the views, and tried the release build in Chromium, as well as some page tests
that I didn't commit. Below, a slash with spaces around it stands for a new line in a pasted sheet,
and each case starts from an empty catalog unless it says otherwise.

**What held.** Allow, with values that have a comma, a tab, a line break or ß, and saving their list
again. The toast, at six screen sizes, with phones upright and on their side. Pasting an export
back, and reloading, with SKUs such as 007 and `__proto__`. Replacing a catalog and getting it back,
by backup and by Undo. Backups that are cut short, or have a loop or a missing category. Two tabs, a
damaged save, full storage, filling gaps in mixed units, and a split with Undo and Redo.

With 3,000 products, 1,000 categories and a list of 390 values, no step took over 4 seconds. With
15,000 products and 5,000 categories, the slowest were the paste and a reload, at about 25 seconds.

### Bugs, worst first

**1. A pasted correction is ignored, with no warning, if the old value looks like a number with a
unit.**
- Input: paste `SKU,Name,Category,Size / S1,Clog,Shoes,10W / S2,Boot,Shoes,9W`. Make Size on Shoes a
  list of 9, 10, 9W and 10W. Paste `SKU,Size / S1,10 / S2,10`.
- Right answer: both have Size 10, since a row updates its product. README.md excepts a bare number
  that the product already has in some unit. But 10W is a wide shoe and not ten watts, the field
  isn't a number, and the list has 10 and 10W as different values.
- What it did: the dialog said "Updated 2", with no warning, and the revised catalog has
  `S1,Clog,Shoes,10W` beside `S2,Boot,Shoes,10`. Clog counts as complete, so nothing points to it.
- So it is with a jacket's 40L and 40 in a list, and a Model of 500L and 500 in any text. If the
  list lacks 10W, pasting 10 leaves the gap, though typing 10 on the Gaps tab fills it.

**2. A heading's unit is lost from some measurements, with no warning.**
- Input: paste `SKU,Name,Category,Width (in) / A,Shelf,Racks,23 1/2 / B,Rack,Racks,23½ /
  C,Rail,Racks,40 to 60 / D,Rod,Racks,40-60`. Make Width any text on Racks, and export.
- Right answer: all four are still in inches, or the dialog says that two aren't. The sheet gave
  their unit, and the heading isn't kept, so nothing else records it.
- What it did: under a heading of just Width, the revised catalog has `23 1/2 in` and `40-60 in`,
  but `23½` and `40 to 60`. A `1½` under `Weight (lb)` loses its unit too.

### For the owner to decide

Each of these may be deliberate, but could hurt.

- **A remembered match still turns a shoe's 40 into M** (README.md's second open question). Paste
  `SKU,Name,Category,Size,Fit / S1,Clog,Shoes,40, / T1,Tee,Shirts,,40`. Make Size a number on Shoes,
  and Fit a list of S and M on Shirts. Match Fit's 40 to M, and rename Fit to Size. The dialog only
  says that Clog would lack Size. Clog's 40 is then replaced by M, and only Undo gets it back.
- **So does a new match, while Shoes has no Size field yet.** The dialog counts Clog among the
  products that it touches, but doesn't name it. Once Size is a number there, typing 40 is refused
  with "M can't be read as a number".
- **A join can set an optional value aside without saying so.** Paste `SKU,Name,Category,Colour,Color
  / A,Oslo,Sofas,Grey, / B,Loft,Sofas,,Navy`. On Sofas, make Colour an optional list of Grey, and
  Color optional text. Rename Color to Colour. The dialog says "No product would become incomplete",
  and doesn't mention Navy, which then leaves the revised catalog's column. It isn't a gap either.
- **A barcode can lose its leading zeros.** Paste `SKU,Name,Barcode / S1,Clog,4006381333931`, and
  save the field that the page suggests, which is a number. Paste `SKU,Name,Barcode /
  S2,Mule,0036000291452`. With no warning, the revised catalog has 36000291452.
- **A join compares text as quantities.** If a product has a Version of 2.1 and a Release of 2.10,
  both any text, joining them keeps 2.1. The 2.10 isn't listed in the dialog or set aside.
- **The revised catalog adds a ' to some cells,** so that a spreadsheet won't run them. The SKU -A1
  becomes `'-A1`, the brand +Halle `'+Halle`, and -18 mm `'-18 mm`. This page reads them back
  rightly, but another system would keep the ', and README.md says that SKUs are written plainly.
- **A stray quote can shift a row, with no warning,** as README.md says. Pasting
  `SKU,Name,Brand,Size / A,"Big shelf,Acme,24"` adds a product called `Big shelf,Acme,24`.
- **Allow reaches beyond the product's category** (README.md's first open question). In the sample
  shop, give Harvest table Bamboo, and allow it. Furniture's list would get it too, which completes
  Step stool. The dialog says both.

## 2027-01-08, a second review, of 8265038

I looked where the first review didn't, on the release build in Chromium. The code is the same, so
its two bugs still stand. Sheets are written as above, and each case starts from an empty catalog.

**What held.** Sheets with semicolons, tabs, quotes or a byte order mark. Selecting and then
searching, before a move or a delete. Half-typed gaps, through a sort and an Undo. Ctrl+Z in text
boxes and dialogs, and the toast's Undo under an open dialog. Double clicks, real drags, and typing
or pasting a list. A merge among nested categories of one name. Splits on negative, tiny, huge and
tied numbers in mixed units. Pasting an export twice after a move, and opening a backup twice.

### Bugs, worst first

**1. After a save has failed, Undo erases what another tab has saved since.**
- Input: paste `SKU,Name / A,a`. Then add a sheet that's too large to save. Mine had 1,000 products,
  each with a Note of 6,000 letters, and the page said that it couldn't be saved. Open a second tab,
  and paste `SKU,Name / B,b` there, which is saved and outlasts a reload. Go back to the first tab,
  and undo the large paste.
- Right answer: B is still there, or the page asks first. README.md says that Undo only lasts until
  another tab makes a change.
- What it did: Undo was still offered, and saved a catalog of just A, with no warning. B left the
  second tab too, where Undo was then disabled. After a reload, the revised catalog has only A.

**2. Narrowing a long list makes the Move dialog freeze the page for minutes.**
- Input: paste 1,000 products with the columns `SKU,Name,Category,Brand`, spread evenly over five
  departments of 20 shelves each, as in `Dept 0 > Shelf 0-0`. On All products, make Brand a list of
  300 values, Brand 000 to Brand 299, of which the products use the first 290. On each department,
  choose Narrow… and untick Brand 299. Open Shelf 0-0, which has ten products, and choose Move….
- Right answer: a preview within seconds, as there is before the narrowing, when the dialog and all
  its badges take under a second. Narrowing a list and previewing a move are what the page is for,
  and this shop is a third of the size that README.md says has been tried.
- What it did: the page froze twelve times in a row, for 15 to 21 seconds each, and the last badge
  came after 236 seconds. Clicks wait on those freezes, so picking a destination is slow too.
- With just one department narrowed, the badges took about a minute. With all five narrowed and a
  list of 100, they took about 40 seconds. Those two were timed while other runs shared the machine.

### For the owner to decide

- **1.250 is read as one and a quarter, even in a sheet with decimal commas.** Paste
  `SKU;Name;Weight (g) / A;Pan;1.250 / B;Lid;312,5`, and make Weight a number in grams. With no
  warning, the pan is complete at 1.25 g. `1,250` isn't read as a number, since it could mean two.
- **A second row of headings becomes a product, and the rows under it go by the first.** Paste
  `SKU,Name,Width,Height / A,Oslo,200,80 / SKU,Name,Height,Width / B,Loft,85,210`. With no warning,
  there's a product called Name, and Loft's width and height are swapped.
- **A paste can overwrite a different product, and only says "Updated 1".** Paste
  `Name,Category,Price / Classic,Mugs,8`, and then `Name,Category,Price / Classic,Shirts,25`. The
  mug is gone, as README.md's rule on names allows. So is the product x7Ab once a sheet has X7aB,
  and README.md doesn't say that every SKU's case is ignored.
- **A split has at most eight parts, which nothing says.** With 12 brands of ten shoes each, and
  Brand as any text, the dialog says that 40 products stay "with a rare value or none", though their
  brands are as common as the rest. With 33 such brands, it says that no field divides them well.
- **A match can set an optional value aside, and say that it touches no product.** Paste
  `SKU,Name,Category,Colour / A,Oslo,Home,Grey / B,Loft,Sofas,Navy`. Make Colour an optional list of
  Grey and Navy on Home, and of just Gray on Sofas. Move Sofas under Home, and match Gray to Grey.
  The dialog says "This touches 0 products", but Loft's Navy leaves the revised catalog's column.
  The narrowing is settled, and README.md says that the value isn't named.
- **More cells lose their heading's unit,** as in the first review's bug 2: `~40`, `<1`, `1.2E-3`,
  `−5` with a true minus sign, and `1 250` with the narrow space that French sheets use.
