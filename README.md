# Levy Trimmer

A page that steps through the cuts needed when overlapping districts together exceed a property
tax cap, and follows each cut into the other neighborhoods that it touches. It has no server, and
keeps your county in your browser. It's written in Stet, whose pages are experimental, and has only
been tried in Chromium.

    stet run --watch    # serves it at http://127.0.0.1:8080, with Node 22.15 or later
    stet release        # writes the site to site/dist

## Using it

It opens on a made-up county. **New** starts your own, and **Save a copy** and **Open** keep one in
a file. Changes can be undone. A form won't save or delete something that another tab has changed
since the form was opened.

- **Districts and rules.** Enter each area's assessed value, and each district's request,
  territory and any protected rate. Set the county's cap, give an area its own, drag districts
  between priorities, and choose whether to give back unused room and to round the rates. A
  district isn't saved while "Areas it covers" holds any typed text but spaces. Its form stays
  open, and says to pick the area or clear the text. If that text is the whole name of an area on
  offer, the area comes first in the list, and Enter picks it.
- **Cut by cut.** Step with **Next cut** or the arrow keys, or press Play. Each area is a tower of
  rates, and the lines below show how a cut in one area reaches the others. While a chart that's
  too wide to fit has the focus, the arrow keys scroll it instead. If anything is given back, that's
  the last step, and the button before it reads **Give back**. No step shows rounded rates.
  A printed chart has every area. Those that don't fit across the paper go on below or on further
  sheets, at the same scale, with the districts' names again.
- **Final rates.** Pick a district to see where each dollar of its request went, or download all
  of that as a spreadsheet. While giving back is off, this says how much could be given back.
  With bill rounding on, that offer also says how much more or less the county would levy, and names
  each district whose final rate would fall, with that rate now and then.

Rates are shown in mills, which are dollars per $1,000 of assessed value. They're held as whole
units of 0.001 mill. Revenue is rounded down to a dollar. In any window from 320 pixels wide, each
figure in a table has its column's heading, or a label of its own.

## The rules it keeps

Each district has a single rate throughout its territory. That's so by construction: a step holds
one integer for each district, and an area's total is added up from those.

**Protected rates.** A district may have one, and it never lifts the district above its requested
rate. A cut first takes what the area's districts have above their protected rates, lowest priority
first, so a district counts as exhausted at its protected rate. Only when nothing unprotected is
left in the area does the same cut go on into protected rates, again lowest priority first. The cap
always wins. A district is marked if it ends below both its protected rate and its requested rate.
The mark says "Rounded below" if only bill rounding took it there, and otherwise "Cut below".

**Giving back.** Room goes back only if the county's switch, **Give back unused room**, is on. Rates
then rise after the last cut, first toward protected rates and then toward requested rates, each
time from priority 1 down. Each district of a priority that's short, and has no area at its cap,
asks for all that it's short. Asks that don't fit are trimmed as rates are cut, what's left is
granted, and that repeats until none of them can ask.

**Bill rounding.** If the county's second switch, **Round rates for the tax bill**, is on, each rate
is rounded once, after the cuts and any giving back, to the nearest hundredth of a mill that it can
have. A half goes up. A district can't have a rate that's above its requested rate, or that puts an
area over its cap, so then it goes down instead, by at most 0.009. The room that other rates free by
going down counts. If there's room for only some to go up, those that would otherwise end below
their protected rates go first, and then the rest, each time from priority 1 down. Within a priority
the one that's nearest goes first, and of those that tie, the first in the row is the first to give
way, as in a cut.

- Bill rounding never lifts a district above its request, even if that leaves it nothing. So one
  that was never cut can only go down, as from 5.287 to 5.280, or from 0.009 to 0.000.
- A protected rate doesn't stop a rate from rounding down, and the district is marked. One that's
  held at 1.234 is billed at 1.230, even if 1.240 would fit.

**Ties.** Of areas that are equally far over, the first entered is cut first, and the step names the
others.

**The accounts.** A district's request, less its losses, plus what was given back and its bill
rounding, is exactly what it levies. "Lost to cuts" is what the cuts took, whether or not any of it
came back. "Bill rounding" is what rounding for the tax bill gained or lost it, and changes none of
its other gains or losses.

### Proved

These hold for every county. They're about the figures, and not how the page shows them.

The rules of cuts and of giving back speak of the rates **before bill rounding**. Rounding can then
take a rate below its protected rate, or leave room under a cap. With it on, turning on giving back
can even lower a district's final rate, by using the room that it needed to round up.

**Cuts** (stated in `law`, and proved in `cuts`, as are the next two lists)

- A district starts at the highest whole rate that raises no more than its request, or at zero if
  it covers no area.
- Each cut is made for the area that's furthest over its cap, or the first of those that tie, and
  brings it exactly to that cap.
- A cut lowers only that area's districts. It raises no rate, and takes none below zero.
- No cut takes a district below its protected rate while anything unprotected is left in that area.
- A cut reaches a district only if it leaves the area's lower priorities with nothing above their
  protected rates. It goes into the district's own protected rate only if it leaves them at zero.
- The area's districts of one priority give in proportion, to within less than one unit: first to
  what each has above its protected rate, and then to what each still has. Those with the largest
  remainders give the spare units, and the earliest if they tie.
- There are no more cuts than areas, and they leave every area at or below its cap.

**Giving back**

- With its switch off, no rate rises after the last cut.
- With it on, giving back comes to an end. It lowers no rate, lifts none past its requested rate,
  and puts no area over its cap.
- A district that's still short afterward has an area exactly at its cap, and none of that area's
  room went to a district whose turn came later. How districts of one priority share room is only
  tested, except that each trim of their asks is proved to be in proportion.

**Bill rounding**

- With its switch off, the final rates are those after the cuts and any giving back.
- With it on, every final rate is a whole number of hundredths, and less than 0.01 mill from what it
  was before rounding. No area is over its cap, and no rate is above its requested rate.
- A rate goes to its nearest hundredth, and a half goes up. It goes down instead only if going up
  would pass its requested rate, or put one of its areas over its cap, given the others' final
  rates. Who goes up when there's room for only some is only tested.

**The accounts** (`accounts` and `books`)

- No district levies more than it requested, or is given back more than the cuts took.
- A district's request, less its losses, plus what was given back and its bill rounding, is exactly
  what it levies. The county's totals add up in the same way. A district with no territory loses its
  whole request.
- Every cut that lowered a district's rate is listed once, with what it took, and those add up to
  its "Lost to cuts". So do its losses by cut in the spreadsheet.
- The part of a loss that fell in other areas is the fall in the rate times their value, and is
  never more than the loss.
- "Bill rounding" is what a district's final rate raises, less what its rate raised before rounding.
- Giving back is offered just when it's off and would give back a dollar or more. The offer's sum,
  and its change in what the county levies, are those of the same county with the switch on. It
  lists just the districts whose final rates would then be lower, with both rates.

**The explanations** (`accounts`, `effects`, `protection`, `rises` and `rounding`)

- The reason for a loss is true: the area had no lower priority, or its lower priorities were all
  left at zero, or they kept something but nothing above their protected rates.
- A protection "gave way" in just the cuts that took some of it. It "held" in just those that got as
  far as its district, and left it the protected part of its rate and no more.
- A district is marked exactly when its final rate is below both its protected and requested rates.
- The room that later cuts left a district is the most that it could take back, before rounding,
  without passing its requested rate or a cap.
- A cut's step names the areas that tied with its own, and no others. It lists each priority that
  the cut reached, with the area's districts that have it. What they give adds up to what the area
  had to shed, and their dollars agree with their accounts.
- That step follows the cut into just the other areas that a trimmed district covers, with how far
  each fell and whether it's still over its cap.
- The Giving back step lists just the districts and areas that rose, and by how much. A district
  that's said to have stopped at its requested rate has that rate. For any other, the area that's
  named is one of its own, and exactly at its cap before rounding. That it was the first to fill is
  only tested.
- When a request or an area's cap is said to keep a rate from rounding up, it does.

**Changing a county** (`edits`, `entry` and `county_file`)

A county is *sound* if it's within the limits below, no two of its areas or of its districts share
an id or a name, no name is blank, and districts cover only areas that are listed.

- Every edit keeps a county sound, and changes only what was edited. Deleting an area also takes it
  out of its districts' territories. Nothing changes order but a dragged district, which goes where
  it was dropped.
- A form replaces or deletes an area, a district or the county's name and cap only if that's still
  as the form first showed it.
- A form that's up to date is saved exactly when the county has room, the name is free, the figures
  can be read and are in range, and a district has an area, with none typed but not picked. The
  county then holds what was read. That the form passes on what's been typed is only tested.
- A file opens only if it's sound, and a saved copy of any county opens again unchanged.

Nothing overflows or panics in reading what's typed, making an edit, checking a file's county, or
working out the cuts and the figures above. That doesn't cover drawing, or reading a file's text.

### Checked as it runs

- That a screen only asks for a cut, a district or a rate that's in range.
- That a county which is made anywhere else is sound, as the examples are.

### Only tested

- All that the page draws and says. The proofs stop at the figures, and don't cover the words
  around them, which cell they go in, or the chart's own arithmetic. Page tests read these back,
  and compare them with counties that were worked by hand. They measure a printed chart, but how it
  breaks into sheets was only tried by hand. Of a label in a narrow table, they check its words and
  the room for it.
- That with bill rounding off, giving back adds just the sum on offer, so there's no more to tell.
- That turning bill rounding on changes no cut, nothing that's given back, and no other gain or
  loss. So it's tested, and not proved, that the rates before rounding are those with it off.
- Whether a typed amount or rate can be read, and as which number, and which names count as blank
  or the same. The proofs about forms and files take those answers on trust.
- That the forms' buttons make the right edits, and which area Enter picks. Undo, storage, opening
  and downloading files, refusing a misspelled field, the spreadsheet's layout, and mending the
  names in an old save. That a save outlasts a killed browser was only tried by hand.

The cuts, giving back and bill rounding are also compared with slow, plain models on generated
counties, and the largest figures are read back from the page, since no proof covers the JavaScript
that it's built into.

## Where the brief was silent

These are this page's choices, and not any state's law. Check them against yours.

- Priority 1 is cut last. A district has the same priority everywhere.
- "Furthest over" is measured in mills.
- When a cut doesn't divide evenly, the districts with the largest remainders give the spare units.
  Of those that tie, the one that's first in its priority's row gives first.
- A protected rate of 0 is the same as none.
- If several of a district's areas end at their caps, the one that's said to have stopped it is the
  first to fill, and of those that filled together, the first entered.
- What could be given back, and the room that later cuts left a district, are told as they stand
  before bill rounding, since that's when room goes back. The rest of the offer is from after it.
- Two names are the same if they differ only in case, in spaces at their ends, or in how an accent
  was typed. **Open** refuses a file with a blank or repeated name, as the forms do. It once took
  them, so a county that a browser already holds has such names numbered, as in "North 2".
- **Open** also refuses a field that it doesn't know, and a number that's written with a point.
- In a typed amount a comma only separates thousands, so 1,250m is $1,250,000,000.
- A form points out one problem at a time, from the top.

## Limits

- A county has at most 200 areas, 100 districts and 20 priorities. An area is worth at most
  $1 trillion, a request is at most $50 billion, and a cap or a protected rate at most 1,000 mills.
- A chart isn't animated if its towers have over 1,000 blocks. With the most there can be, 20,000,
  a step takes a few seconds, and printing takes about a minute and 140 sheets.
- All the towers share one scale, so one very high cap flattens them all. Their totals still show.
- If a printed chart has more districts than fit on a sheet, their lines run on to the next, which
  doesn't repeat the areas' names.
- Undo goes back only 200 changes, and only until you reload, or edit in another tab.
- A new district's form outlives its county. If another tab opens a different one, Save adds the
  district to that, covering whichever areas have the ids of those that were chosen.
- A version of the page from before protected rates or bill rounding refuses a newer file. It does
  read a newer save in the browser, but drops the settings that it doesn't know if it's used to make
  a change. So a tab that's still on one can turn bill rounding off in the others, with no warning.
- If the browser's save can't be read, as when it was cut short, the page says so and shows the
  example. The text stays in the browser's storage, but the page has no way to get it back.

## The code

It's all in `site/src`. The rules have no vars or views: read `county`, `law`, `cuts`, `ladder`,
`shares`, `giving_back`, `rounding`, `accounts`, `books`, `effects`, `protection` and `rises`, in
that order, and then `edits`, `entry` and `county_file` for how a county changes. `workspace`,
`playback` and `navigation` hold the state, and `app` draws the three screens.

The page uses Stet's look, data tables, sortable board, undo, dialogs, tabs, toasts, tooltips,
shortcuts, multi-select, file button and icons. These parts were left:

- The data table's editable grid, because a district's territory is a list, which it can't edit.
- The data table for the short ledgers beside the chart, whose order is part of what they explain.
- `zoomable`, because a wide chart has to keep its labels in view as it scrolls.
- `panes`, because the panels stack on a narrow screen, and don't fill the window.

Stet has no chart part here, so the chart is drawn by hand.
