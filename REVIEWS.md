# Reviews

## 2027-01-08, of cc78a4e

**No bug was found.** All of this was tried on the built page, in Chromium.

- 2,124 generated counties, with protected rates, both switches and the largest figures. Each step's
  totals, the tables of Final rates, the explanations' dollars and the spreadsheet agreed with a
  separate model, written from the tickets and README.md.
- Counties of 200 areas and 100 districts. No action took over 1.5 s, and all their rows printed.
- About 5,700 random clicks, edits and undos in two tabs, with no panic or wrong final rate.
- Odd amounts and names, double clicks, dragging, sorting and a phone's width. Files that were cut
  short, doubled, nested or opened twice. Replacing a county and undoing that, a form that another
  tab made out of date, a killed browser, and full storage.

### For the owner to decide

Each of these was seen, could hurt a user, and may be what's wanted. The worst comes first. Areas
are worth $1,000,000,000 unless it says otherwise.

1. **With bill rounding on, turning on giving back can lower a final rate, and the county's total.**
   A has a cap of 5.990, and B 4.989. School (priority 2) requests $2,000,000 of both, Fire
   (priority 2) $5,000,000 of A, and Parks (priority 3) $4,000,000 of B. School's final rate is
   1.000, and the page says "$2,000 could be given back". Turn that on, and Parks takes the room
   that School needed to round up. School falls to 0.990 and loses $20,000, Parks gains $10,000, and
   the county levies $10,960,000 in place of $10,970,000. Each step follows its rule, but an earlier
   ticket says that giving back lowers no rate, and the offer doesn't say it's from before rounding.
2. **A district that was never cut can only round down, even to nothing** (README.md's first
   question). One that requests $4,500,000 of a $500 billion area goes from 0.009 to 0.000, with the
   whole cap unused. Its nearest hundredth, 0.010, would pass its request by $500,000.
3. **Rounding takes a district below its protected rate, even with room to spare** (README.md's
   second question). A has a cap of 6.234, and B 4. School (priority 1) requests $12,000,000 of
   both, and Fire (priority 2, protected at 1.234) $3,000,000 of A. Fire is billed at 1.230, and
   marked, though A ends 1.004 under its cap.
4. **A tab that's still on the version before bill rounding turns the switch off.** Raising the cap
   there turned it off in an up-to-date tab too, with no warning.
5. **A new district's form outlives its county.** In the example, choose Harbor in Add a district.
   In another tab, open a county whose area with id 1 is Seaside. Save then adds the district to
   that county, covering Seaside, where a form for an existing district would be refused.
6. **Undo goes back only 200 changes,** which README.md didn't say. After 205 clicks on Raise the
   cap, the first five couldn't be undone.
7. **A browser's save that's cut short can't be got back from the page.** It says that the save
   couldn't be read, and shows the example.
