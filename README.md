# Levy Trimmer

A page that steps through the cuts needed when overlapping districts together exceed a property
tax cap, and follows each cut into the other neighborhoods that it touches. It has no server, and
keeps your county in your browser. It's written in Stet, whose pages are experimental, and has only
been tried in Chromium.

    stet run --watch    # serves it at http://127.0.0.1:8080, with Node 22.15 or later
    stet release        # writes the site to site/dist

## Using it

It opens on a made-up county. **New** starts your own, and **Save a copy** and **Open** keep one in
a file. Changes can be undone until you reload, or edit in another tab.

- **Districts and rules.** Enter each area's assessed value, and each district's request and
  territory. Set the county's cap, give an area its own, and drag districts between priorities.
- **Cut by cut.** Step with **Next cut** or the arrow keys, or press Play. Each area is a tower of
  rates, and the lines below show how a cut in one area reaches the others.
- **Final rates.** Pick a district to see where each dollar of its request went, or download all
  of that as a spreadsheet.

Rates are shown in mills, which are dollars per $1,000 of assessed value. They're held as whole
units of 0.001 mill. Revenue is rounded down to a dollar.

## The rules it keeps

Each district has a single rate throughout its territory. That's so by construction: a step holds
one integer for each district, and an area's total is added up from those.

These are **proved** for every county. `law.stet` states the rules of a cut, `cuts.stet` claims
them of every schedule, and `accounts.stet` has the claims about dollars.

- A district starts at the highest whole rate that raises no more than its request, or at zero if
  it covers no area.
- Each cut is made for an area that's furthest over its cap, and brings it exactly to that cap.
- A cut lowers only that area's districts. No rate ever rises, or goes below zero.
- A cut reaches a district only if all of the area's lower-priority districts are left at zero.
- The area's districts of one priority give in proportion to their rates at that step, each to
  within less than one unit.
- The cuts come to an end, there are no more of them than there are areas, and every area ends at
  or below its cap.
- No district levies more than it requested. What it levies, what rounding cost it and what the
  cuts cost it add up exactly to its request, unless it has no territory and so loses all of it.
  Each loss that's listed is what the cut that it names took.

These are **only tested**.

- That nothing overflows. The proofs cover calculations that finish, and an overflow would stop
  one, not give a wrong figure. The largest allowed inputs are tested.
- Who wins a tie, and who gives a spare unit. Whole schedules are compared with a slow, plain model
  on generated counties.
- All that the page draws and says, including the story of each cut, the part of a loss that fell
  in other areas, and the room left by later cuts. Page tests read these back, and compare them with
  a county that was worked by hand.
- Reading what's typed, editing, undo, storage, files and the spreadsheet.

## Where the brief was silent

These are this page's choices, and not any state's law. Check them against yours.

- **A rate is never restored.** A later cut can leave room in an area that was cut earlier, so a
  district may end lower than it had to. Its explanation says when that has happened, and by how
  much. If local law gives that room back, the page's final rates are too low.
- Priority 1 is cut last. A district has the same priority everywhere, and no protected minimum.
- "Furthest over" is measured in mills. Of areas that tie, the one entered first is cut first.
- When a cut doesn't divide evenly, the districts with the largest remainders give the spare units.
  Of those that tie, the one that's first in its priority's row gives first.
- A county has at most 200 areas, 100 districts and 20 priorities. An area is worth at most
  $1 trillion, a request is at most $50 billion, and a cap at most 1,000 mills. At the largest
  size the chart is slow to animate.

## The code

It's all in `site/src`. The rules have no vars or views: read `county`, `law`, `cuts`, `ladder`,
`shares` and `accounts`, in that order. `workspace`, `playback` and `navigation` hold the state, and
`app` draws the three screens.

The page uses Stet's look, data tables, sortable board, undo, dialogs, tabs, toasts, tooltips,
shortcuts, multi-select, file button and icons. These parts were left:

- The data table's editable grid, because a district's territory is a list, which it can't edit.
- The data table for the short ledgers beside the chart, whose order is part of what they explain.
- `zoomable`, because a wide chart has to keep its labels in view as it scrolls.
- `panes`, because the panels stack on a narrow screen, and don't fill the window.

Stet has no chart part here, so the chart is drawn by hand.
