# Reviews

## 2027-01-08, of cc78a4e

**No bug was found.** All of this was tried on the built page, in Chromium.

- 2,124 generated counties, with protected rates, both switches and the largest figures. Each step's
  totals, the tables of Final rates, the explanations' dollars and the spreadsheet agreed with a
  separate model, written from the tickets and README.md.
- Counties of 200 areas and 100 districts. No action took over 1.5 s, and all their rows printed.
- About 5,700 random clicks, edits and undos in two tabs, with no panic or wrong final rate.
- Odd amounts and names, double clicks, dragging, sorting and a phone's width. Files that were cut
  short, doubled, nested or opened twice. Replacing a county and undoing that, a form that another
  tab made out of date, a killed browser, and full storage.

### For the owner to decide

Each of these was seen, could hurt a user, and may be what's wanted. The worst comes first. Areas
are worth $1,000,000,000 unless it says otherwise.

1. **With bill rounding on, turning on giving back can lower a final rate, and the county's total.**
   A has a cap of 5.990, and B 4.989. School (priority 2) requests $2,000,000 of both, Fire
   (priority 2) $5,000,000 of A, and Parks (priority 3) $4,000,000 of B. School's final rate is
   1.000, and the page says "$2,000 could be given back". Turn that on, and Parks takes the room
   that School needed to round up. School falls to 0.990 and loses $20,000, Parks gains $10,000, and
   the county levies $10,960,000 in place of $10,970,000. Each step follows its rule, but an earlier
   ticket says that giving back lowers no rate, and the offer doesn't say it's from before rounding.
2. **A district that was never cut can only round down, even to nothing** (README.md's first
   question). One that requests $4,500,000 of a $500 billion area goes from 0.009 to 0.000, with the
   whole cap unused. Its nearest hundredth, 0.010, would pass its request by $500,000.
3. **Rounding takes a district below its protected rate, even with room to spare** (README.md's
   second question). A has a cap of 6.234, and B 4. School (priority 1) requests $12,000,000 of
   both, and Fire (priority 2, protected at 1.234) $3,000,000 of A. Fire is billed at 1.230, and
   marked, though A ends 1.004 under its cap.
4. **A tab that's still on the version before bill rounding turns the switch off.** Raising the cap
   there turned it off in an up-to-date tab too, with no warning.
5. **A new district's form outlives its county.** In the example, choose Harbor in Add a district.
   In another tab, open a county whose area with id 1 is Seaside. Save then adds the district to
   that county, covering Seaside, where a form for an existing district would be refused.
6. **Undo goes back only 200 changes,** which README.md didn't say. After 205 clicks on Raise the
   cap, the first five couldn't be undone.
7. **A browser's save that's cut short can't be got back from the page.** It says that the save
   couldn't be read, and shows the example.

## 2027-01-08, of f200c9a

**One bug was found,** in how Final rates is shown. No figure was wrong. This review looked where
the one above didn't, on the built page, in Chromium.

- The words and the chart of all 1,270 steps of 600 generated counties: ties, each priority's
  trims, the other areas that fell, what stopped each rise, the reasons in the explanations, and the
  height of every block. All agreed with a separate model.
- Counties of 200 areas and 100 districts that were picked for needing the most trims in giving
  back, or the most cuts. No click took a second.
- A slow script, blocked storage, and a tab that was frozen, or left and gone back to, while
  another made changes. Ids of 64 bits, repeated fields, control characters and half an emoji.
- Undo inside a form, during a drag, during Play and while sorted by a column that it removes.
  Moving districts by keyboard and by touch, and choosing areas by typing.
- Windows from 320 to 1,440 pixels wide, dark mode, and printing to PDF.

### The bug

**In a window from 640 to 768 pixels wide, the districts' figures in Final rates have no labels.**
That's a small tablet held upright, a small phone held sideways, or half of a 1,366-pixel screen.

- **Input.** Open the example in a window that's 768 pixels wide, and click Final rates.
- **The right answer.** Each figure has its label, as at 639 pixels, or its column's heading, as at
  769. The ticket on protected rates says that a row "must add up as shown", and a reader can't add
  it up without knowing which figures are losses and which are gains.
- **What it did.** "What each district levies" has neither. Under Hill Hospital is a bare list:
  1.056, 0.530, None, $750,000, $240, $373,460, $0 and $376,300. Nothing says which of those it
  levies. Every district is like that, with bill rounding on or off. The other tables keep their
  labels.

### For the owner to decide

Each of these was seen, and the worst comes first. The seven above are still open.

1. **An area that's typed but not picked is dropped, with no warning.** In the example, edit City
   Fire, type Fairview in "Areas it covers", and click Save. The form closes, and City Fire keeps
   its three areas and its rate of 2.213. With Enter before Save, it covers Fairview, at 1.654.
   Enter after a misspelled name also saves the form without that area.
2. **Enter picks the first area that contains what's typed, and not the one of that name.** With
   North Hill entered before Hill, typing Hill and Enter adds North Hill. The form does show that.
3. **A printed chart leaves off the areas that don't fit.** On upright Letter paper, the example's
   chart has seven of its eight areas, and a scroll bar in place of Pinecrest.
4. **One high cap flattens the whole chart.** The only way to exempt an area is to give it a very
   high cap. With 1,000 mills for Pinecrest, every tower is about 4 pixels tall at cut 1, and no
   block shows its rate. The totals under the towers are still right.
