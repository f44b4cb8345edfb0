# Levy Trimmer

This page is for a county tax analyst whose school, fire and park districts overlap, and together
ask for more property tax than a cap allows. It turns their requests into rates, and steps through
the cuts that bring every area within its cap. A district charges one rate everywhere, so the page
follows each cut into the other areas that it touches, and explains what each district lost.

It has no server, and keeps your county in your browser. It's written in Stet, whose pages are
experimental, and has only been tried in Chromium. To run it, you need Stet and Node 22.15 or later.

    stet run --watch    # serves it at http://127.0.0.1:8080
    stet test           # runs the tests
    stet prove          # proves the claims
    stet release        # writes the site to site/dist

## An example

The page opens on Alder County, which is made up, and the **Example** button brings it back. Rates
are in mills, which are dollars per $1,000 of assessed value. The county's cap is 10.000, and Old
Town has its own cap of 8.000.

**Start with the requests.** Lake Parks requests $3,100,000 from areas that are worth
$2,040,000,000, so its rate is 1.519. In the chart, each area is a tower of its districts' rates.
Seven of the eight are over their caps, and Millbrook, at 12.191, is the furthest over.

**Click Next cut four times.**

1. Millbrook sheds 2.191 mills. Its two park districts have its lowest priority, so they share the
   cut in proportion. Shore Parks falls from 2.251 to 0.943, and Lake Parks from 1.519 to 0.636.
   Five other areas fall with them, and Lakeside is no longer over its cap.
2. Cedar Flat sheds 1.247. That takes the last 0.636 from Lake Parks, so the other 0.611 comes from
   the next priority, which is Rural Library and Hill Hospital.
3. Old Town sheds 0.443, all of it from Shore Parks.
4. Orchards sheds 0.375, from the library and the hospital. Every area is now within its cap.

**Click See the final rates.** The school and fire districts keep the rates that they asked for, and
the county levies $38,184,870 of the $47,300,000 that was requested. These four were cut.

| District | Requested mills | Final mills | Lost to cuts | Levied |
|-|-:|-:|-:|-:|
| Rural Library | 0.921 | 0.461 | $1,048,800 | $1,051,080 |
| Hill Hospital | 1.056 | 0.530 | $373,460 | $376,300 |
| Shore Parks | 2.251 | 0.500 | $4,587,620 | $1,310,000 |
| Lake Parks | 1.519 | 0.000 | $3,098,760 | $0 |

Click Lake Parks to see where its request went. It lost $1,240 when its rate was rounded down,
$1,801,320 in the first cut and $1,297,440 in the second.

**Try the two switches,** in Districts and rules. The last cut left Cedar Flat 0.375 under its cap.
Turn on **Give back unused room**, and Lake Parks rises to 0.375, which raises $765,000. Then turn
on **Round rates for the tax bill**, and its final rate is 0.380.

## Using it on your own county

**New** starts your own county, and **Save a copy** and **Open** keep one in a file. Changes can be
undone.

- In **Districts and rules**, enter each area's assessed value, and each district's request,
  territory and any protected rate. Set the county's cap, give an area its own, and drag districts
  between priorities.
- In **Cut by cut**, step with **Next cut** or the arrow keys, or press Play. The lines under the
  towers show how a cut in one area reaches the others. While a chart that's too wide to fit has the
  focus, the arrow keys scroll it instead.
- In **Final rates**, pick a district to see where each dollar of its request went, or download all
  of that as a spreadsheet.

## The rules, and which are proved

A rule that's listed as proved holds for every county. The proofs are about the figures, and not
about how the page shows them. A dagger (†) marks a choice that this page made where its brief was
silent. Those aren't any state's law, so check them against yours.

### Rates and cuts

A rate is held as a whole number of units of 0.001 mill, and revenue is rounded down to a dollar.
Each district has a single rate throughout its territory, since a step holds just one number for it.
It also has the same priority everywhere, and priority 1 is cut last.† A district may have a
protected rate, which never lifts it above its requested rate. One of 0 is the same as none.†

These are proved, of the rates before any bill rounding.

- A district starts at the highest whole rate that raises no more than its request, or at zero if
  it covers no area.
- Each cut is made for the area that's furthest over its cap, measured in mills,† and brings it
  exactly to that cap. Of areas that tie, the first entered is cut first.
- A cut lowers only that area's districts. It raises no rate, and takes none below zero.
- A cut first takes what the districts have above their protected rates, lowest priority first. It
  reaches a district only if it leaves the lower priorities exhausted, with nothing above theirs.
- The cap always wins. Only when nothing unprotected is left in the area does the same cut go on
  into protected rates. It goes into a district's only if it leaves the lower priorities at zero.
- Districts of one priority give in proportion, to within less than one unit: first to what each
  has above its protected rate, and then to what each still has. Those with the largest remainders
  give the spare units, and of those that tie, the first in the priority's row gives first.†
- There are no more cuts than areas, and they leave every area at or below its cap.

### Giving back

If **Give back unused room** is on, rates rise after the last cut. They rise first toward protected
rates and then toward requested rates, each time from priority 1 down.

These are proved, again of the rates before any bill rounding.

- With giving back off, no rate rises after the last cut.
- With it on, giving back comes to an end. It lowers no rate, lifts none past its requested rate,
  and puts no area over its cap.
- A district that's still short afterward has an area exactly at its cap, and none of that area's
  room went to a district whose turn came later.

How one priority shares room is only tested, except that each trim is proved to be in proportion.
Each district that's short, and has no area at its cap, asks for all that it's short. Asks that
don't fit are trimmed as rates are cut, what's left is granted, and that repeats until none can ask.

### Bill rounding

If **Round rates for the tax bill** is on, each rate is rounded once, after the cuts and any giving
back. These are proved.

- With bill rounding off, the final rates are those after the cuts and any giving back.
- With it on, every final rate is a whole number of hundredths, and at most 0.009 from what it was.
  No area is over its cap, and no rate is above its requested rate.
- A rate goes to its nearest hundredth, and a half goes up. It goes down instead only if going up
  would pass its requested rate, or put one of its areas over its cap. That's judged by the others'
  final rates, so the room that they free by going down counts.

So a district that was never cut can only go down, as from 5.287 to 5.280, or even from 0.009 to
nothing. A protected rate doesn't stop that: one that's held at 1.234 is billed at 1.230, even if
1.240 would fit. Rounding can leave room under a cap. And turning on giving back can lower a
district's final rate, by using the room that it needed to round up.

These are only tested.

- If there's room for only some to go up, those that would otherwise end below their protected rates
  go first, and then the rest, each time from priority 1 down. Within a priority the nearest goes
  first, and of those that tie, the first in the row is the first to give way, as in a cut.
- Turning bill rounding on changes no cut, nothing that's given back, and no other gain or loss. So
  the rates before rounding are those with it off.

### The accounts

These are proved.

- A district's request, less its losses, plus what was given back and its bill rounding, is exactly
  what it levies. The county's totals add up in the same way.
- No district levies more than it requested, or is given back more than the cuts took. One with no
  territory loses its whole request.
- "Lost to cuts" is what the cuts took, whether or not any of it came back. Every cut that lowered a
  district's rate is listed once, with what it took, and those add up to that figure. So do its
  losses by cut in the spreadsheet.
- The part of a loss that fell in other areas is the fall in the rate times their value, and is
  never more than the loss.
- "Bill rounding" is what a district's final rate raises, less what its rate raised before rounding.
- Giving back is offered just when it's off and would give back a dollar or more. The offer's sum is
  from before bill rounding, since that's when room goes back.† That sum, and the change in what the
  county would levy, are those of the same county with giving back on. The offer lists just the
  districts whose final rates would then be lower, with both rates.

The page tells that change and those districts only while bill rounding is on. It's only tested that
with it off, the county gains just the sum on offer, so there's no more to tell.

### The explanations

These are proved.

- The reason for a loss is true: the area had no lower priority, or its lower priorities were all
  left at zero, or they kept something but nothing above their protected rates.
- A protection "gave way" in just the cuts that took some of it. It "held" in just those that got as
  far as its district, and left it the protected part of its rate and no more.
- A district is marked exactly when its final rate is below both its protected and requested rates.
  The mark is "Rounded below" if only bill rounding took it there, and otherwise "Cut below".
- The room that later cuts left a district is the most that it could take back, before bill
  rounding,† without passing its requested rate or a cap.
- A cut's step names the areas that tied with its own, and no others. It lists each priority that
  the cut reached, with the area's districts that have it. What they give adds up to what the area
  had to shed, and their dollars agree with their accounts.
- That step follows the cut into just the other areas that a trimmed district covers, with how far
  each fell and whether it's still over its cap.
- The Giving back step lists just the districts and areas that rose, and by how much. A district
  that's said to have stopped at its requested rate has that rate. For any other, the area that's
  named is one of its own, and exactly at its cap before bill rounding.
- When a request or an area's cap is said to keep a rate from rounding up, it does.

It's only tested that the area that's said to have stopped a district is the first of its areas to
fill, and of those that filled together, the first entered.†

### Changing a county

A county is *sound* if it's within the limits below, no two of its areas or of its districts share
an id or a name, no name is blank, and districts cover only areas that are listed. These are proved.

- Every edit keeps a county sound, and changes only what was edited. Deleting an area also takes it
  out of its districts' territories. Nothing changes order but a dragged district, which goes where
  it was dropped.
- A form replaces or deletes an area, a district or the county's name and cap only if that's still
  as the form first showed it, which it may not be if another tab has changed it.
- A form that's up to date is saved exactly when the county has room, the name is free, and the
  figures can be read and are in range. A district also needs an area, and no text but spaces left
  in "Areas it covers". The county then holds what was read.
- A file opens only if it's sound, and a saved copy of any county opens again unchanged.

These are only tested. The proofs above take the reading of names and figures on trust.

- A form passes on what's been typed, and its buttons make the right edits. One that's refused stays
  open, and points out one problem at a time, from the top.† For text in "Areas it covers", it says
  to pick the area or clear the text.
- If that text is the whole name of an area on offer, the area comes first in the list, and Enter
  picks it.
- A typed amount or rate is read as the right number, or refused. In an amount a comma only
  separates thousands, so 1,250m is $1,250,000,000.†
- A name of only spaces is blank. Two names are the same if they differ only in case, in spaces at
  their ends, or in how an accent was typed.†
- **Open** refuses a blank or repeated name, as the forms do.† It once took them, so a county that
  a browser already holds has such names numbered, as in "North 2". It also refuses a field that it
  doesn't know, and a number that's written with a point.†

### Everything else

It's proved that nothing overflows or panics in reading what's typed, making an edit, checking a
file's county, or working out the figures above. That doesn't cover drawing, or reading a file's
text. The page checks as it runs that a screen only asks for a cut, a district or a rate that's in
range, and that a county which is made anywhere else is sound, as the examples are.

All that the page draws and says is only tested: the words around the figures, which cell they go
in, the chart's own arithmetic and the spreadsheet's layout. So are Undo, storage, opening and
downloading files, and these rules.

- If anything is given back, that's the last step, and the button before it reads **Give back**. No
  step shows rounded rates.
- A printed chart has every area. Those that don't fit across the paper go on below or on further
  sheets, at the same scale, with the districts' names again. The tests measure it, but how it
  breaks into sheets was only tried by hand.
- In any window from 320 pixels wide, each figure in a table has its column's heading, or a label of
  its own. Of a label, the tests check its words and the room for it.

The tests read the page back, and compare it with counties that were worked by hand. They compare
the cuts, giving back and bill rounding with slow, plain models on generated counties. They also
read back the largest figures, since no proof covers the JavaScript that the page is built into.
That a save outlasts a killed browser was only tried by hand.

## Limits

- A county has at most 200 areas, 100 districts and 20 priorities. An area is worth at most
  $1 trillion, a request is at most $50 billion, and a cap or a protected rate at most 1,000 mills.
- A chart isn't animated if its towers have over 1,000 blocks. With the most there can be, 20,000,
  a step takes a few seconds, and printing takes about a minute and 140 sheets.
- All the towers share one scale, so one very high cap flattens them all. Their totals still show.
- If a printed chart has more districts than fit on a sheet, their lines run on to the next, which
  doesn't repeat the areas' names.
- Undo goes back only 200 changes, and only until you reload, or edit in another tab.
- A new district's form outlives its county. If another tab opens a different one, Save adds the
  district to that, covering whichever areas have the ids of those that were chosen.
- A version of the page from before protected rates or bill rounding refuses a newer file. It does
  read a newer save in the browser, but drops the settings that it doesn't know if it's used to make
  a change. So a tab that's still on one can turn bill rounding off in the others, with no warning.
- If the browser's save can't be read, as when it was cut short, the page says so and shows the
  example. The text stays in the browser's storage, but the page has no way to get it back.

## The code

It's all in `site/src`, apart from the shared styles in `site/style.css`. A module's tests and its
own styles lie beside it. The rules have no vars or views, and are best read in this order.

1. `county` is what an analyst enters, and `law` states the rules for the claims.
2. `cuts` makes a county's `Schedule`, whose methods name its rates, cuts and steps. It uses
   `ladder` and `shares` to divide a cut, and then `giving_back` and `bill_rounding`.
3. `accounts` has each district's gains and losses, `books` the county's totals, and `offers` what
   giving back would do.
4. `effects`, `protection` and `rises` work out what the explanations tell.
5. `edits`, `entry` and `county_file` change a county, read the forms, and save it.

`law`, `effects_law`, the other spec functions and the tests' slow models look like copies of the
code on purpose. Keep them apart from it, so that one slip can't change both.

`workspace`, `playback` and `navigation` hold the state, and `app` draws the three screens.

- `county_screen` has the panels. Their forms are made of `forms`, which also saves them all.
- `cuts_screen` has `story` and `chart`. The chart, or its `printout`, draws a step's scene
  (`scenes`) in a `strip` of `towers`, with a `territory` for each district, clipped by `columns`.
- `results_screen` has `rate_table`, whose figures are listed in `rate_figures`, and `offer_note`
  and `explanation`, with its `ledger`. `worksheet` writes the spreadsheet.

The tests of `undo`, `limits` and `walkthrough`, which follows the example above, span the whole
page. `fixtures` and `browsing` have the counties and helpers that the tests share.

The page uses Stet's look, data tables, sortable board, undo, dialogs, tabs, toasts, tooltips,
shortcuts, multi-select, file button and icons. These parts were left:

- The data table's editable grid, because a district's territory is a list, which it can't edit.
- The data table for the short ledgers beside the chart, whose order is part of what they explain.
- `zoomable`, because a wide chart has to keep its labels in view as it scrolls.
- `panes`, because the panels stack on a narrow screen, and don't fill the window.

Stet has no chart part here, so the chart is drawn by hand.
