# Pairing Couriers with Orders

A web page that works the Hungarian method on a table of delivery times, and explains why a hungry
customer didn't get the nearest courier. It has no server, and keeps your table in your browser. It's
written in Stet, whose pages are experimental, and has only been tried in Chromium.

    stet run --watch    # serves the page, and prints its address
    stet test           # runs the tests, two of which need Chromium
    stet prove          # proves the claims
    stet release        # writes the site to site/dist

## Using it

1. **Enter the minutes** that each courier needs for each order, paste them from a spreadsheet, or
   open an example. To rule out a pairing, type `x` or use **Cross out**. Then pick a customer, to get
   an answer that you can copy into a reply.
2. **Watch the method** subtract minimums, match zeros, cover them and adjust the table, while the
   pairs change beside it. `P` plays or pauses, and `N` and `B` step forward and back.
3. **Force one pairing,** and replay to see who waits longer. Each cell shows what it would cost.
4. **Compare with nearest-first dispatch,** customer by customer.

Every change to the table can be undone, until the page is reloaded or another tab changes it.

## What the brief left open

- **Nearest-first** takes the orders from left to right, and gives each the nearest free courier. A
  tie goes to the courier who's listed first.
- A table has 1 to 12 couriers and 1 to 12 orders, and a time is 0 to 999 whole minutes. Anything else
  is refused with the reason, and so is a blank or repeated name.
- A blank cell counts as crossed out. Crossing out the forced pairing releases it.
- If several plans are equally good, the page shows one. If sending the nearest courier would have
  been just as good, the customer's answer says that it's a tie.
- In the working, a crossed-out cell is priced at M, a million minutes, and stand-ins make the table
  square. A pair on either is drawn dashed, only holds a place, and is never part of the answer.
- A pasted table's first row and column are names, unless its very first cell is a time or a cross.

## The rules, and what's proved

These are proved for every table that the page accepts.

| Rule | Claimed in site/src/rules |
|-|-|
| No courier gets two orders, in any plan. | `Plan` in plan.stet |
| No crossed-out pairing is used by the best plan, a forced plan or nearest-first. | `Board.times`, `solve`, `solve_forced`, `nearest_first` |
| The best plan serves as many orders as any plan could, at the lowest total for that many. | `solve`, by the argument in optimal.stet |
| A plan's total is the sum of its cells in the table of times, and not in the adjusted one. | `Plan.total` |
| A forced plan has the forced pairing, and no plan that also has it is better. | `solve_forced` |
| The method always finishes without a panic, and its last step holds the plan that it gives. | `solve`, `solve_forced` |
| At every step, no cell is negative and every pair is on a zero. | `Worksheet` |
| Nearest-first only passes over a nearer courier if an earlier order took them. | `nearest_first` |
| A customer is counted as passed over just when someone nearer could have come. The alternative that's tried sends a nearest courier, and is the best plan that sends that one. | `reason_for` |

The rest is only tested:

- All that the page draws and says, and that it passes the right table to the rules. Page tests read
  back the cells, lines, drawings, bars, totals and sentences, and compare them with worked answers.
- That the covering lines cover every zero, with one line for each pair.
- How ties are broken: a forced plan changes as few customers' couriers as it can, and of two nearest
  couriers, the one who's easier to spare is tried.
- The differences between two plans, such as "adds 12 minutes" and who waits longer.
- Reading what's typed or pasted, editing, saving, Undo and playback.

The method is also tested against trying every plan, on random tables of up to 6 by 6.

## The code

In site/src, rules/ has the mathematics and the table's edits, words/ turns results into sentences,
and views/ draws them. The shared state is in desk.stet and replay.stet.

The page uses Stet's look, icons, tabs, menus, dialog, toasts, tooltips, shortcuts and extra/undo, and
extra/data_table for the tables of waits. The tables of couriers by orders don't use that package's
views. Its grid edits the fixed fields of a record, while here the columns are the analyst's own data,
with headings that she edits, and the worksheet has lines drawn across its cells. They do use its
`cells` rules for the arrow keys.
