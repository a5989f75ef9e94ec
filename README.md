# Pairing Couriers with Orders

This web page helps a delivery company's analyst answer a customer who asks, "Why didn't I get the
nearest courier?" You give it the minutes that each courier needs for each order. It finds the **best
plan**, which serves as many orders as possible in the fewest minutes overall, and it writes an answer
that you can copy into a reply. It also shows its working, by the Hungarian method.

The page has no server, and keeps your table in your browser.

## Starting it

You need Stet, and node 22.15 or later. Run this in the project's folder, and open the address that it
prints.

```sh
stet run --watch
```

## From a table to a reply

Ida waited 6 minutes for Ben, although Ana was only 4 minutes away, and she wants to know why.

1. Click **Paste**, and paste this table. Each row is a courier, each column is an order, and a star
   marks who was really sent. Cells that you copy from a spreadsheet work too.

   ```text
   Courier,Ida,Jon
   Ana,4,5*
   Ben,6*,20
   ```

2. Check that the dialog says "Couriers: Ana and Ben. Orders: Ida and Jon." Then click **Replace the
   table**. Under the table, the page now says "Best plan: 2 of 2 served in 11 minutes".
3. Click the tab **Ida** above the answer, and then click **Copy answer**. The clipboard now holds this:

   ```text
   Why didn't Ida get Ana?
   Ana was nearest, 4 minutes away, but went to Jon. Ida waited 6 minutes for Ben.
   If Ana had gone to Ida, then at best:
   - Ida gets Ana: 2 min sooner
   - Jon gets Ben: 15 min longer
   The total wait would have risen from 11 to 24 minutes.
   No best plan gives Ida a nearest courier.
   ```

So dispatch was right, since saving Ida 2 minutes would have cost Jon 15. If you click **Clear marks**,
the answer is about the best plan instead of what really happened.

## What else you can do

You can type in the table, or open one of the **Examples**. To rule out a pairing, type `x` or use
**Cross out**. To say who was really sent, type a star after the time or use **Mark sent**. If two orders
go in one bag, use **Combine orders**. To keep a table, use **Copy table**. To take back any change, use
**Undo** or `Ctrl+Z`.

Further down the page, you can:

- **Watch the method** subtract minimums, match zeros, cover them and adjust the table, while the pairs
  change beside it. `P` plays or pauses, and `N` and `B` step forward and back.
- **Force one pairing,** and replay to see who waits longer. Each cell shows what forcing it would cost.
- **Compare the best plan with nearest-first dispatch, or with the real dispatch,** customer by customer.

## What is proved, and what is only tested

Stet proves these things for every table that the page accepts:

- No courier gets two orders, and no crossed-out pairing is used.
- The best plan serves as many orders as any plan could, at the lowest total for that many. The total
  comes from your own table, and each step of the replay is a true step of the method.
- The alternative in an answer sends a nearest courier, and no plan that sends one is better. The answer
  lists exactly the customers whose couriers would change.
- With marks, an answer blames dispatch exactly when every best plan would have reached that customer
  sooner, or served one who went without.
- An edit never moves a time to the wrong courier or order, and a refused edit changes nothing.

Everything that the page draws, and how it responds to you, is only tested. So are the wording of an
answer and the names and totals in it, breaking ties by the fewest changes, splitting a paste into cells,
copying, saving and Undo. [The claims and the tests](#the-claims-and-the-tests) has the full lists.

## Limits

- A table has 1 to 12 couriers and 1 to 12 orders, and a time is 0 to 999 whole minutes.
- Undo keeps the last 1,000 changes. It forgets them at a reload, or when another tab changes the table.
- The page fits a window that's at least 344 pixels wide. At 320 pixels it scrolls sideways a little.
- On a phone, the message "The answer is copied" can cover the buttons at the foot of the window.
- High-contrast mode loses the bars and the covering lines.
- Only the method and nearest-first are proved never to panic, which means to stop on an internal error.
- Stet's pages are experimental, and this one has only been tried in Chromium.

## The rules in detail

### The table

- A time or a table that's outside the limits is refused with the reason, and so is a blank or repeated
  name. Names are compared exactly, apart from spaces around them. So "Sam" and "sam" are two people, as
  are any other names that only look alike.
- A blank cell counts as crossed out. Blanking or crossing out the forced pairing releases it.
- A double click on a bin removes one courier or order, as a single click does.
- Every name is shown whole in every table and drawing, on a laptop and on a phone, and wraps if it must.
  A wide table scrolls sideways within its panel, and the couriers' names stay in view.

### Typing an entry

- Enter finishes an entry, and moves down from a time if it can. Wherever it leaves you, what you type
  next replaces what's there.
- One click or tap on a control finishes an unfinished entry, and then does what was pressed, on the
  table with that entry in it. If the entry removes or disables the control, nothing is pressed. A button
  that was disabled as the press began acts only if the entry enables it without moving it.
- `Ctrl+Z` drops an unfinished entry before it undoes anything else. A reload drops it too.

### Marks, and the real dispatch

- A mark says that a courier was really sent to an order, and is drawn as a star. Once any cell is
  marked, the marks are the real dispatch, and an unmarked order wasn't served.
- A new mark takes off any other in its row or column. A blank or crossed-out cell can't be marked, and a
  marked cell that becomes one loses its mark for good.
- Through any other edit, including a new time that's typed without a star, a mark stays with its courier
  and order.

### Plans, ties and the replay

- If several plans are equally good, the whole page uses one of them. With marks, it's one that changes
  the fewest customers' couriers from the real dispatch. Becoming served or unserved counts as a change.
  The replay breaks the tie in a step of its own, if it has to.
- A forced plan breaks its ties toward that best plan. So **Force it and replay** may end on other pairs
  than the answer lists, with as many served and the same total.
- Nearest-first takes the orders from left to right, and gives each the nearest free courier. A tie goes
  to the courier who's listed first.
- Apart from the choice of best plan, forcing and nearest-first ignore the marks.
- In the working, a crossed-out cell is priced at M, a million minutes, and stand-ins make the table
  square. A pair on either is drawn dashed, only holds a place, and is never part of the answer.
- When a step of the replay pairs a cell, the worksheet scrolls sideways to show it, and the page stays
  still. If several pairs move, that's the cell of the courier for whom room is made.

### Whose answer is showing

- The panel shows the customer who's picked. If nobody is, or their order has left the table, it follows
  whoever has most to complain of.
- A customer's tab picks them, even if they're already showing. **Copy answer** and **Force it and
  replay** pick whoever was showing as they were pressed. Combining two orders picks the combined one.
- A pick follows its customer through a renaming, and comes back if Undo or Redo brings their order back.
  A reload forgets it.

### What an answer says

- With no marks, an answer is about the best plan. If sending the nearest courier would have been just as
  good, it says that it's a tie.
- With marks, an answer tells what really happened. If the customer could have had a nearer courier, it
  gives the best plan that sends a nearest one, and lists its changes from the real dispatch. A tie goes
  to the plan with the fewest changes, and then to the nearest courier who's listed first. That courier
  is the one whom the answer names.
- Such an answer ends with a finding, which says whether every best plan gives the customer a nearest
  courier, or some do, or none does. A best plan that leaves the customer unserved is one that doesn't.
- The finding begins "Dispatch got this wrong" exactly when every best plan would have reached the
  customer strictly sooner, or served one who went without.

### Combining two orders

- The two columns become one, in the place of the one that was further left, under both names in the
  table's order, as in "Priya + Tom". From then on it's an ordinary order, which only Undo splits. One
  Undo brings the table back exactly as it was.
- Each courier's time for it is the longer of their two, counting one that's hidden under a cross. If
  either cell has no time, it has none, and if either is crossed out, it's crossed out.
- A mark or a forced pairing on either order stays with its courier, and moves to the combined order.
  Every courier's name, and every other order's name, times and mark, stay as they were.
- Combining never drops a mark or the forced pairing. It's refused for these four reasons, and you're
  told the first that applies:
  1. The same order is picked twice.
  2. Another order already has the combined name.
  3. Both orders are marked, although an order gets only one courier.
  4. The courier who's marked or forced for one order is blank or crossed out for the other.

### Pasting and copying

- Two boxes decide where a paste's names are: "First row has order names" and "First column has courier
  names". A side without names is numbered. With both boxes on, the corner is ignored, whatever it holds.
- The boxes start on a guess, which can be wrong, so check the names that the dialog lists. The guess is
  both on, unless the first cell of the first row that isn't blank is a number or a cross, with or
  without a star. Once you change a box, both stay as you set them until the dialog closes.
- A star straight after a time, as in `9*`, marks it. A star without a time is refused, and so is a paste
  with two stars for one courier or order. A star in a name is just part of the name.
- Blank rows are skipped if the couriers have names, and so are any above a row of order names. Otherwise
  a blank row above the last filled one is a courier with no times, if it's as wide as the grid, and the
  rest are skipped.
- **Copy table** gives tab-separated cells, with "Courier" in the corner, names along both sides, x for a
  cross, nothing for a blank and a star for a mark. Pasting that gives the same table back, apart from
  the forced pairing and any time that's hidden under a cross.
- A copied name that a spreadsheet would run as a formula, such as `=1+1`, gets a `'` before it. Pasting
  tab-separated cells takes such a `'` off, and also one before a number, as in `'007`. Pasting CSV leaves
  it on.

### Saving

- One table is saved, with its marks and its forced pairing.
- A saved table that breaks these rules is set aside, and the page opens on its first example. It says so
  until you dismiss the message or change the table.
- A saved name of only zero-width characters still loads, since the page used to accept one. A paste
  treats such a name as blank, so that table can't be copied and pasted back.

## The claims and the tests

A claim is a rule that's written in the code, and that `stet prove` proves. The claims are in
site/src/rules, apart from those of `explain`, `tell` and `losers`, which are in site/src/words.

| The plans | Claimed by |
|-|-|
| No courier gets two orders, in any plan. | `Plan` |
| No crossed-out pairing is used by the best plan, a forced plan or nearest-first. | `Board.times`, `solve_closest`, `solve_forced`, `nearest_first` |
| The best plan serves as many orders as any plan could, at the lowest total for that many. | `solve_closest`, by the argument in optimal.stet |
| Marks never change how many the best plan serves, or its total. | `marks_cost_nothing` |
| The real dispatch has just the marked pairs, and there's none if nothing is marked. | `Board.real_dispatch` |
| The best plan leaves no courier idle who could reach a customer sooner, or serve one who goes without. | `nearer_courier_is_busy` |
| A plan's total is the sum of its cells in the table of times, and not in the adjusted one. | `Plan.total` |
| A forced plan has the forced pairing, and no plan that also has it is better. | `solve_forced` |
| Nearest-first gives each order the nearest courier that no earlier order took, and in a tie, the one who's listed first. | `nearest_first` |

| The replay | Claimed by |
|-|-|
| It starts from the table's own minutes, with no pairs. For a forced pairing, just the rest of its row and column are crossed out first. | `solve_closest`, `solve_forced` |
| The moves come in the textbook's order, and each changes the numbers exactly as it's named. A match adds one pair and leaves nobody without who had one. Only a match or a tie-break changes the pairs. | `Working`, `solve_closest`, `solve_forced` |
| When lines are drawn, they cover every zero, with one line for each pair. The adjustment that follows is by the smallest number that those lines miss. | the same, by `Cover.is_true_of` |
| At every step, no cell is negative and every pair is on a zero. | `Worksheet` |
| The method always finishes without a panic, and its last step holds the plan that it gives. | `solve_closest`, `solve_forced` |

| A customer's answer | Claimed by |
|-|-|
| With marks, an answer is about the real dispatch, and otherwise about the best plan. | `explain` |
| An answer offers an alternative plan exactly when the customer could have had a nearest courier, and didn't. | `reason_for`, `tell` |
| That alternative sends a nearest courier, and no plan that sends any of the nearest is better. | `reason_for` |
| When two plans are compared, the orders lost and the minutes added are exactly their differences. | `loss_of`, `what_if` |
| An answer lists each customer whose courier would change, once, and nobody else. Each has the right new courier and the right change of wait. | `tell`, `effect_of` |
| With marks, an alternative ends with the true finding: that every best plan gives the customer a nearest courier, that some do, or that none does. | `finding_for`, `tell` |
| With marks, a finding begins "Dispatch got this wrong" exactly when every best plan serves the customer sooner than they really were, or serves one who went without. | `explain`, `letdown_for` |
| Dispatch is never found wrong if what it did was itself a best plan. | `best_dispatch_is_never_blamed` |
| When another plan is compared with the best one, the customers who are named as waiting longer, or as no longer served, are exactly those who would be. | `losers` |

| The analyst's table | Claimed by |
|-|-|
| No name is empty or has spaces around it, and no two couriers or two orders share one. The forced pairing is never crossed out. | `Board` |
| No courier or order has two marks, and no blank or crossed-out cell has one. | `Board` |
| A cell takes whole minutes from 0 to 999, with or without a star, a cross or nothing, and refuses all else. | `read_cell`, `Board.type_in` |
| Typing, crossing out or marking changes just that cell, with two exceptions. A new mark takes off any other in its row or column, and blanking or crossing out the forced pairing releases it. | `Board.type_in`, `Board.toggle_cross`, `Board.toggle_mark` |
| Adding, removing, renaming or forcing leaves every other time and mark with its own courier and order. Clearing the marks changes nothing else. A refused edit changes nothing. | `Board`'s methods |
| Combining two orders leaves every courier's name, and every other order's name, times and mark, as they were. | `Board.combine` |
| The combined order takes the left one's place, under both names. Each courier's time for it is the longer of their two, a blank or a cross carries over, and a mark or forced pairing stays with its courier. | `Board.combine` |
| Combining is refused for just the four reasons under "Combining two orders", and then nothing changes. | `Board.combine` |
| Once a paste is split into cells and accepted, each time is with the courier and order of its own row and column, and just the starred times are marked. Every filled cell becomes a name, a time or a cross, apart from the corner between two sides of names. The two boxes decide which cells are names, so a wrong guess turns times into names. | `read_board` |

### Where the proofs stop

The proofs cover what the page works out, and not what it puts on the screen. These are only tested:

- **What the page draws and says,** and that it passes the right table, plan and cell to the rules. In an
  answer, that includes the sentences and the names, waits and totals in them, apart from whether a
  finding begins by blaming dispatch. Tests read the page back, and compare it with worked answers, with
  a plain model of the table, and with trying every plan.
- **That a tie goes to the plan that changes the fewest customers' couriers,** for the best plan, a forced
  plan and an answer's alternative. Each is compared with trying every plan, on random tables of up to 4
  by 4.
- **Pasting and copying.** Tests check that text is split into the right cells, that a good paste is
  accepted, and that the dialog passes on what its two boxes say. They also copy random tables with
  awkward names, and read them back.
- **The layout.** Tests in Chromium, at 1280 and 390 pixels wide, measure that names are whole and in
  view, and so is the cell that a step pairs. They measure that the toolbar is one row at 1024 and 1280.
- **Entries.** A press in the middle of an entry is tried on each kind of control in Chromium, by mouse
  at 1280 pixels wide and by finger at 390. Tests also check that an entry after Enter replaces the last.
- **The other controls.** Tests check whose answer is showing, and that a double click on a bin removes
  just one. They check that Combine orders combines the two that were picked, works by keyboard and fits
  a phone.
- **Saving, Undo and playback,** including that one Undo brings back the exact table after combining.

The method is also tested against trying every plan, on random tables of up to 6 by 6. A saved table is
checked against `Board`'s rules, including those for marks, each time that it's loaded.

## Working on the code

```sh
stet test       # runs the tests, some of which need Chromium
stet prove      # proves the claims
stet release    # writes the site to site/dist
```

| In site/src | What's there |
|-|-|
| rules/ | The method, and the other ways to find and compare plans. |
| rules/board.stet, rules/board/ | The analyst's table, and its edits. |
| rules/spreadsheet/ | Reading a paste, and writing a copy. |
| words/ | The sentences that results are turned into. A customer's answer is in explanation.stet. |
| views/ | What's drawn, which app.stet puts together. |
| desk.stet, replay.stet | The saved table with its Undo, and the step that the replay is on. |
| picking.stet | Whose answer is showing, and the controls that pick a customer. |
| entries.stet | The field that's typed in, and how an entry is finished or dropped. |

Tests are beside the code that they test, and share their steps through the helpers.tests files. Spec
functions, and the tests' plain models such as `plain_answer`, `plain_account`, `brute_force` and `Model`,
look like copies of the code on purpose. Never merge one with the code that it checks, since one slip
would then change both.

The page uses Stet's look, icons, tabs, menus, dialog, toasts, tooltips, shortcuts and extra/undo, and
extra/data_table for the tables of waits. The tables of couriers by orders don't use that package's
views. Its grid edits the fixed fields of a record, while here the columns are the analyst's own data,
with headings that she edits, and the worksheet has lines drawn across its cells. They do use its
`cells` rules for the arrow keys. Copy table uses csv's writer in place of its `clipboard_text`, which
writes a blank as `""` when a name in that row has a comma. Combine orders uses two plain selects in
place of the combobox's MultiSelect, since it takes exactly two of at most twelve names.
