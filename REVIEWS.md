# Reviews

## 2027-01-08, of 06d056f

I read the rules and the views, and tried the release build in Chromium, as well as some page tests
that I didn't commit. Below, a slash with spaces around it stands for a new line in a pasted sheet,
and each case starts from an empty catalog unless it says otherwise.

**What held.** Allow, with values that have a comma, a tab, a line break or ß, and saving their list
again. The toast, at six screen sizes, with phones upright and on their side. Pasting an export
back, and reloading, with SKUs such as 007 and `__proto__`. Replacing a catalog and getting it back,
by backup and by Undo. Backups that are cut short, or have a loop or a missing category. Two tabs, a
damaged save, full storage, filling gaps in mixed units, and a split with Undo and Redo.

With 3,000 products, 1,000 categories and a list of 390 values, no step took over 4 seconds. With
15,000 products and 5,000 categories, the slowest were the paste and a reload, at about 25 seconds.

### Bugs, worst first

**1. A pasted correction is ignored, with no warning, if the old value looks like a number with a
unit.**
- Input: paste `SKU,Name,Category,Size / S1,Clog,Shoes,10W / S2,Boot,Shoes,9W`. Make Size on Shoes a
  list of 9, 10, 9W and 10W. Paste `SKU,Size / S1,10 / S2,10`.
- Right answer: both have Size 10, since a row updates its product. README.md excepts a bare number
  that the product already has in some unit. But 10W is a wide shoe and not ten watts, the field
  isn't a number, and the list has 10 and 10W as different values.
- What it did: the dialog said "Updated 2", with no warning, and the revised catalog has
  `S1,Clog,Shoes,10W` beside `S2,Boot,Shoes,10`. Clog counts as complete, so nothing points to it.
- So it is with a jacket's 40L and 40 in a list, and a Model of 500L and 500 in any text. If the
  list lacks 10W, pasting 10 leaves the gap, though typing 10 on the Gaps tab fills it.

**2. A heading's unit is lost from some measurements, with no warning.**
- Input: paste `SKU,Name,Category,Width (in) / A,Shelf,Racks,23 1/2 / B,Rack,Racks,23½ /
  C,Rail,Racks,40 to 60 / D,Rod,Racks,40-60`. Make Width any text on Racks, and export.
- Right answer: all four are still in inches, or the dialog says that two aren't. The sheet gave
  their unit, and the heading isn't kept, so nothing else records it.
- What it did: under a heading of just Width, the revised catalog has `23 1/2 in` and `40-60 in`,
  but `23½` and `40 to 60`. A `1½` under `Weight (lb)` loses its unit too.

### For the owner to decide

Each of these may be deliberate, but could hurt.

- **A remembered match still turns a shoe's 40 into M** (README.md's second open question). Paste
  `SKU,Name,Category,Size,Fit / S1,Clog,Shoes,40, / T1,Tee,Shirts,,40`. Make Size a number on Shoes,
  and Fit a list of S and M on Shirts. Match Fit's 40 to M, and rename Fit to Size. The dialog only
  says that Clog would lack Size. Clog's 40 is then replaced by M, and only Undo gets it back.
- **So does a new match, while Shoes has no Size field yet.** The dialog counts Clog among the
  products that it touches, but doesn't name it. Once Size is a number there, typing 40 is refused
  with "M can't be read as a number".
- **A join can set an optional value aside without saying so.** Paste `SKU,Name,Category,Colour,Color
  / A,Oslo,Sofas,Grey, / B,Loft,Sofas,,Navy`. On Sofas, make Colour an optional list of Grey, and
  Color optional text. Rename Color to Colour. The dialog says "No product would become incomplete",
  and doesn't mention Navy, which then leaves the revised catalog's column. It isn't a gap either.
- **A barcode can lose its leading zeros.** Paste `SKU,Name,Barcode / S1,Clog,4006381333931`, and
  save the field that the page suggests, which is a number. Paste `SKU,Name,Barcode /
  S2,Mule,0036000291452`. With no warning, the revised catalog has 36000291452.
- **A join compares text as quantities.** If a product has a Version of 2.1 and a Release of 2.10,
  both any text, joining them keeps 2.1. The 2.10 isn't listed in the dialog or set aside.
- **The revised catalog adds a ' to some cells,** so that a spreadsheet won't run them. The SKU -A1
  becomes `'-A1`, the brand +Halle `'+Halle`, and -18 mm `'-18 mm`. This page reads them back
  rightly, but another system would keep the ', and README.md says that SKUs are written plainly.
- **A stray quote can shift a row, with no warning,** as README.md says. Pasting
  `SKU,Name,Brand,Size / A,"Big shelf,Acme,24"` adds a product called `Big shelf,Acme,24`.
- **Allow reaches beyond the product's category** (README.md's first open question). In the sample
  shop, give Harvest table Bamboo, and allow it. Furniture's list would get it too, which completes
  Step stool. The dialog says both.
