# Pairing Couriers with Orders

A web page that works the Hungarian method on a table of delivery times, and explains why a hungry
customer didn't get the nearest courier. It has no server, and keeps your table in your browser. It's
written in Stet, whose pages are experimental, and has only been tried in Chromium.

    stet run --watch    # serves the page, and prints its address
    stet test           # runs the tests, some of which need Chromium
    stet prove          # proves the claims
    stet release        # writes the site to site/dist

## Using it

1. **Enter the minutes** that each courier needs for each order, paste them from a spreadsheet, or
   open an example. To rule out a pairing, type `x` or use **Cross out**. To say who was really sent,
   type a star after the time or use **Mark sent**. If two orders go in one bag, use **Combine
   orders**. To keep a table, use **Copy table**. Then pick a customer, to get an answer that you can
   copy into a reply.
2. **Watch the method** subtract minimums, match zeros, cover them and adjust the table, while the
   pairs change beside it. `P` plays or pauses, and `N` and `B` step forward and back.
3. **Force one pairing,** and replay to see who waits longer. Each cell shows what it would cost.
4. **Compare with nearest-first dispatch,** customer by customer.
5. **Compare with the real dispatch,** in the same way.

Every change to the table can be undone, by the button or `Ctrl+Z`, until the page is reloaded or
another tab changes it. If an entry is unfinished, the key drops that first.

## How it behaves

- **Nearest-first** takes the orders from left to right, and gives each the nearest free courier. A
  tie goes to the courier who's listed first.
- A table has 1 to 12 couriers and 1 to 12 orders, and a time is 0 to 999 whole minutes. Anything else
  is refused with the reason, and so is a blank or repeated name. Names are compared exactly, apart
  from spaces around them. So "Sam" and "sam" are two people, as are any other names that only look alike.
- Every name is shown whole in every table and drawing, on a laptop and on a phone, and wraps if it
  must. A table may scroll sideways in its panel, with the couriers' names staying in view. The page
  itself never does.
- When a step of the replay pairs a cell, the worksheet scrolls sideways to show it, and the page stays
  still. If several pairs move, that's the cell of the courier for whom room is made.
- Enter finishes an entry, and moves down from a time if it can. Wherever it leaves you, what you type
  next replaces what's there.
- One click or tap on a control finishes an unfinished entry, and then does what was pressed, on the
  table with that entry in it. If the entry removes or disables the control, nothing is pressed. A
  button that was disabled as the press began acts only if the entry enables it without moving it.
- A double click on a bin removes one courier or order, as a single click does.
- The answer panel follows whoever has most to complain of, until a customer is picked. Their tab picks
  them, even if they're already showing. **Copy answer** and **Force it and replay** pick whoever was
  showing as they were pressed.
- One table is saved. A reload forgets Undo, and an entry that isn't finished.
- A saved table that breaks these rules is set aside, and the page opens on its first example. It says
  so until you dismiss the message or change the table. A name of only zero-width characters still
  loads, since the page used to accept one.
- A blank cell counts as crossed out. Crossing out the forced pairing releases it.
- If several plans are equally good, the page shows one. With no marks, if sending the nearest courier
  would have been just as good, the customer's answer says that it's a tie.
- In the working, a crossed-out cell is priced at M, a million minutes, and stand-ins make the table
  square. A pair on either is drawn dashed, only holds a place, and is never part of the answer.

### Marks, and the real dispatch

- A mark says that a courier was really sent to an order, and is drawn as a star. A new mark takes off
  any other in its row or column. A blank or crossed-out cell can't be marked, and a marked cell that
  becomes one loses its mark for good. Through any other edit, including a new time that's typed
  without a star, a mark stays with its courier and order. Marks are saved with the table.
- Once any cell is marked, the marks are the real dispatch, and an unmarked order wasn't served.
- Of the best plans, the whole page then uses one that changes the fewest customers' couriers from the
  real dispatch. Becoming served or unserved is a change. The replay breaks the tie in a step of its
  own, if it has to. Forcing and nearest-first otherwise ignore the marks.
- **With marks, an answer tells what really happened.** If the customer could have had a nearer
  courier, it gives the best plan that sends a nearest one, and lists its changes from the real
  dispatch. A tie goes to the plan with the fewest changes, and then to the nearest courier who's listed
  first. That courier is the one whom the answer names.
- Such an answer ends with a finding: that every best plan gives the customer a nearest courier, that
  some do, or that none does. A best plan that leaves the customer unserved is one that doesn't.
- **The finding says that dispatch got it wrong** exactly when every best plan would have reached the
  customer strictly sooner, or served one who went without. It then still says whether all, some or none
  of them send a nearest courier.
- **Force it and replay** breaks its ties toward the best plan, as any forcing does. So it may end on
  other pairs than the answer lists, with as many served and the same total.

### Combining two orders

- The two columns become one, in the place of the one that was further left, under both names in the
  table's order, as in "Priya + Tom". The answer panel turns to it. From then on it's an ordinary
  order, which only Undo splits. One Undo brings the table back exactly as it was, and the panel
  then goes to whoever has most to complain of, as it does when its order is removed.
- Each courier's time for it is the longer of their two, counting one that's hidden under a cross. If
  either cell has no time, it has none, and if either is crossed out, it's crossed out.
- A mark or a forced pairing on either order stays with its courier, and moves to the combined order.
  Every courier's name, and every other order's name, times and mark, stay as they were.
- **Combining never drops a mark or the forced pairing.** It's refused, with the reason, if:
  - both orders are marked, since an order gets only one courier;
  - the courier who's marked or forced for one order is blank or crossed out for the other;
  - another order already has the combined name;
  - or the same order is picked twice.

### Pasting and copying

- **Two boxes decide where a paste's names are:** "First row has order names" and "First column has
  courier names". They start on a guess, which can be wrong, so check the names that the dialog lists.
  The guess is both on, unless the first cell of the first row that isn't blank is a number or a cross,
  with or without a star. Once you change a box, both stay as you set them until the dialog closes.
- A star straight after a time, as in `9*`, marks it. A star without a time is refused, and so is a
  paste with two stars for one courier or order. A star in a name is just part of the name.
- A side without names is numbered. With both boxes on, the corner is ignored, whatever it holds.
- Blank rows are skipped if the couriers have names, and so are any above a row of order names.
  Otherwise a blank row above the last filled one is a courier with no times, if it's as wide as the
  grid, and the rest are skipped.
- **Copy table** gives tab-separated cells, with "Courier" in the corner, names along both sides, x for a
  cross, nothing for a blank and a star for a mark. Pasting that gives the same table back, apart from
  the forced pairing and any time that's hidden under a cross. The one exception is an old table with a
  name of only zero-width characters, which a paste treats as blank.
- A copied name that a spreadsheet would run as a formula, such as `=1+1`, gets a `'` before it. Pasting
  tab-separated cells takes such a mark off, and also one before a number, as in `'007`.

## The rules, and what's proved

These are proved for every table that the page accepts. The claims are in site/src/rules, apart from
those of `explain`, `explain_plan`, `explain_real` and `losers`, which are in site/src/words.

| The plans | Claimed by |
|-|-|
| No courier gets two orders, in any plan. | `Plan` |
| No crossed-out pairing is used by the best plan, a forced plan or nearest-first. | `Board.times`, `solve_closest`, `solve_forced`, `nearest_first` |
| The best plan serves as many orders as any plan could, at the lowest total for that many. | `solve_closest`, by the argument in optimal.stet |
| Marks never change how many the best plan serves, or its total. | `marks_cost_nothing` |
| The real dispatch has just the marked pairs, and there's none if nothing is marked. | `Board.real_dispatch` |
| The best plan leaves no courier idle who could reach a customer sooner, or serve one who goes without. | `nearer_courier_is_busy` |
| A plan's total is the sum of its cells in the table of times, and not in the adjusted one. | `Plan.total` |
| A forced plan has the forced pairing, and no plan that also has it is better. | `solve_forced` |
| Nearest-first gives each order the nearest courier that no earlier order took, and in a tie, the one who's listed first. | `nearest_first` |

| The replay | Claimed by |
|-|-|
| It starts from the table's own minutes, with no pairs. For a forced pairing, just the rest of its row and column are crossed out first. | `solve_closest`, `solve_forced` |
| The moves come in the textbook's order, and each changes the numbers exactly as it's named. A match adds one pair and leaves nobody without who had one. Only a match or a tie-break changes the pairs. | `Working`, `solve_closest`, `solve_forced` |
| When lines are drawn, they cover every zero, with one line for each pair. The adjustment that follows is by the smallest number that those lines miss. | the same, by `Cover.is_true_of` |
| At every step, no cell is negative and every pair is on a zero. | `Worksheet` |
| The method always finishes without a panic, and its last step holds the plan that it gives. | `solve_closest`, `solve_forced` |

| A customer's answer | Claimed by |
|-|-|
| With marks, an answer is about the real dispatch, and otherwise about the best plan. | `explain` |
| An answer offers an alternative plan exactly when the customer could have had a nearest courier, and didn't. | `reason_for`, `explain_plan`, `explain_real` |
| That alternative sends a nearest courier, and no plan that sends any of the nearest is better. | `reason_for` |
| When two plans are compared, the orders lost and the minutes added are exactly their differences. | `loss_of`, `what_if` |
| An answer lists each customer whose courier would change, once, and nobody else. Each has the right new courier and the right change of wait. | `explain_plan`, `explain_real`, `effect_of` |
| With marks, an alternative ends with the true finding: that every best plan gives the customer a nearest courier, that some do, or that none does. | `finding_for`, `explain_real` |
| With marks, a finding begins "Dispatch got this wrong" exactly when every best plan serves the customer sooner than they really were, or serves one who went without. | `explain`, `letdown_for` |
| Dispatch is never found wrong if what it did was itself a best plan. | `best_dispatch_is_never_blamed` |
| When another plan is compared with the best one, the customers who are named as waiting longer, or as no longer served, are exactly those who would be. | `losers` |

| The analyst's table | Claimed by |
|-|-|
| No name is empty or has spaces around it, and no two couriers or two orders share one. The forced pairing is never crossed out. | `Board` |
| No courier or order has two marks, and no blank or crossed-out cell has one. | `Board` |
| A cell takes whole minutes from 0 to 999, with or without a star, a cross or nothing, and refuses all else. | `read_cell`, `Board.type_in` |
| Typing, crossing out or marking changes just that cell, with two exceptions. A new mark takes off any other in its row or column, and blanking or crossing out the forced pairing releases it. | `Board.type_in`, `Board.toggle_cross`, `Board.toggle_mark` |
| Adding, removing, renaming or forcing leaves every other time and mark with its own courier and order. Clearing the marks changes nothing else. A refused edit changes nothing. | `Board`'s methods |
| Combining two orders leaves every courier's name, and every other order's name, times and mark, as they were. | `Board.combine` |
| The combined order takes the left one's place, under both names. Each courier's time for it is the longer of their two, a blank or a cross carries over, and a mark or forced pairing stays with its courier. | `Board.combine` |
| Combining is refused for just the four reasons under "Combining two orders", and then nothing changes. | `Board.combine` |
| Once a paste is split into cells and accepted, each time is with the courier and order of its own row and column, and just the starred times are marked. Every filled cell becomes a name, a time or a cross, apart from the corner between two sides of names. The two boxes decide which cells are names, so a wrong guess turns times into names. | `read_board` |

### Where the proofs stop

The proofs cover what the page works out, and not what it puts on the screen. These are only tested:

- **All that the page draws and says,** and that it passes the right table, plan and cell to the rules.
  In an answer, the alternative, its list of changes and the choice of finding are proved. The sentences
  aren't, apart from whether a finding begins by blaming dispatch, and nor are the names, waits and
  totals in them. Tests read the page back, and compare it with worked answers, a plain model of the
  table, and trying every plan.
- **That a tie goes to the plan that changes the fewest customers' couriers:** from the best plan for a
  forced one, and from the real dispatch for the best plan and for an answer's alternative. Each is
  compared with trying every plan, on random tables of up to 4 by 4.
- **Splitting pasted text into cells,** that a good paste is accepted, and that the dialog passes on
  what its two boxes say.
- **That a copied table is read back the same,** which is tried on random tables with awkward names.
- **That names are whole and in view,** and so is the cell that a step pairs, which is measured in
  Chromium at 1280 and 390 pixels wide. The toolbar is measured to be one row at 1024 and 1280.
- **That Combine orders combines the two that were picked,** works by keyboard and fits a phone.
- **That a press in the middle of an entry does what it would after Enter,** which is tried on each kind
  of control in Chromium, by mouse at 1280 pixels wide and by finger at 390.
- **Which customer the answer is for,** that an entry after Enter replaces the last, and that a double
  click on a bin removes just one.
- **Saving, Undo and playback,** including that one Undo brings back the exact table after combining.

The method is also tested against trying every plan, on random tables of up to 6 by 6.

One thing is checked at run time: a saved table is tested against `Board`'s rules, including those
for marks, as it's loaded.

## The code

In site/src, rules/ has the mathematics and the table's edits, words/ turns results into sentences,
and views/ draws them. The shared state is in desk.stet and replay.stet, and presses.stet finishes an
entry when a control is pressed.

The page uses Stet's look, icons, tabs, menus, dialog, toasts, tooltips, shortcuts and extra/undo, and
extra/data_table for the tables of waits. The tables of couriers by orders don't use that package's
views. Its grid edits the fixed fields of a record, while here the columns are the analyst's own data,
with headings that she edits, and the worksheet has lines drawn across its cells. They do use its
`cells` rules for the arrow keys. Copy table uses csv's writer in place of its `clipboard_text`, which
writes a blank as `""` when a name in that row has a comma. Combine orders uses two plain selects in
place of the combobox's MultiSelect, since it takes exactly two of at most twelve names.
