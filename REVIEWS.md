# Reviews

## 2027-01-08, of 270e251

Two bugs, both in the page and neither in the method. No wrong plan or total was found.

### Bugs, worst first

**1. Picking the customer who's already showing doesn't hold, so Copy answer can copy someone else's.**

- Input: open the first example, and click the tab "Priya". Click Ana's time for Priya, type `40`, and
  click **Copy answer**.
- Right answer: Priya's, "Why didn't Priya get Eli?", since she's the customer who was picked. README.md
  says to "pick a customer, to get an answer that you can copy into a reply". The page does give that
  if you click "Quinn" first, and then take the same steps.
- What it did: the panel showed Priya until that last click. Then it turned to Quinn, and the clipboard
  got "Why didn't Quinn get Cleo? …". Finishing the entry with Enter also turns it to Quinn, and so does
  marking or crossing out Ana to Priya in place of typing.

**2. On a phone that's 320 pixels wide, the page scrolls sideways.** This one is slight.

- Input: open the first example at that width. To see it better, paste
  `Courier,ORD-482100,ORD-482101-NORTH / Ana,4,5 / Ben,6,9`, where a slash is a new line.
- Right answer: it fits. README.md says that a table may scroll sideways, but "the page itself never does".
- What it did: the page was 323 pixels wide. In the drawing of the pairs, "ORD-482100" ran out of its
  panel to the edge of the screen. The first example fits at 344, 360, 375 and 390.

### For the owner to decide

Each of these is as README.md describes it, but could hurt a user.

- **A missing mark is told to the customer as fact.** In "Wrong courier", cross out Ravi to Bea and
  restore it. The mark is gone with no message, and Bea's answer now says that Ravi "wasn't sent
  anywhere. Bea wasn't served." Removing a marked courier, or marking only some orders, also gives
  "wasn't served". Should the page warn when a mark is lost, or when an answer rests on an unmarked order?
- **"Force it and replay" can contradict the answer beside it.** Paste
  `Courier,A,B,C / P,3,2*,2 / Q,2*,3,1 / R,2,1,2*`. B's answer gives R to B and P to C, and leaves A
  alone. Its button ends on P with A and Q with C, and says "A waits longer". Should it replay the
  answer's own plan?
- **A reload makes combining final.** Combine Priya and Tom, and reload. Undo is off, and each courier's
  shorter time is gone. The dialog says "Only Undo splits them again", but not that Undo ends at a
  reload. Copy table beforehand keeps the times, apart from any under a cross.
- **Some combinations are refused that the ticket might have wanted.** No two orders in "Wrong courier"
  can be combined until a mark comes off. With Ben forced to Priya, Priya and Sam are refused, though
  crossing out a forced cell by hand just releases it. The reason is given each time.
- **A paste can turn times into names,** and only the dialog's list of names shows it.
  `Ana,4,5 / Ben,6,7 / Cy,8,9` is guessed to have orders "4" and "5", and no Ana. And if one courier's
  name starts with a quotation mark and a later one ends with one, as with `"Ace` and `Cy"`, the rows
  between become one name. Should a guess that makes numbers into names have to be confirmed?

### Tried, with no fault found

All of it was on the built page, in Chromium alone.

- 380 random tables of up to 12 by 12, with ties, crosses, blanks and marks, against a separate solver.
  That compared the best plan, nearest-first, forced costs and plans, answers, findings and the
  tie-breaks by fewest changes. Each replay's lines and last step were checked too.
- Combining in 134 of those, with Undo and Redo. Also the ticket's combinations, the dialog by keyboard,
  a double click, and twelve orders down to one and back.
- Odd times, and pastes with other separators, ragged rows, decimals, quotation marks and HTML. Combined
  names that look like formulas were copied and pasted back.
- An unfinished entry followed by a removal, Undo or a dialog. Two tabs, with one combining while the
  other's dialog was open. A saved table that was cut short, and full storage, which are both announced.
- An edit of a 12 by 12 table took at most 0.3 s, even with a replay of 122 steps.

## 2027-01-08, a second look, of 980bc2c

One new bug, in the page. No wrong plan or total was found. The code hasn't changed since the review
above, so its bugs and questions are still open.

### Bug

**A click that finishes an entry can be lost, so Copy answer leaves another customer's answer on the
clipboard.**

- Input: open the first example, 1280 pixels wide. Click the tab "Priya", and **Copy answer**. Then click
  the tab "Quinn", click Eli's time for Priya, type `30`, and click **Copy answer** without pressing Enter.
- Right answer: the clipboard has Quinn's answer, which is on the screen. It does if you press Enter
  first, or click a second time, or type `2` for Ben to Priya instead.
- What it did: it took the 30, the button moved 37 pixels down, and nothing was copied or said. The
  clipboard still had "Why didn't Priya get Ana? …", ready to paste into the reply to Quinn. If you're
  quick, the first copy's "The answer is copied" is still showing.
- After the same entry, a click on **Force it and replay**, **Add order** or **Combine orders** did
  nothing either. A tap on Copy answer is lost too, on a phone that's 390 pixels wide.
- This isn't bug 1 above: the panel stays on the customer who was picked.

### For the owner to decide

- **A customer can be told "It's a tie" when dispatch plainly slipped.** Paste
  `Courier,Ida,Jon / Ana,1,2 / Ben,2,3* / Cy,50*,50`. Ida waited 50 minutes while Ana stood idle 1 minute
  away, and the real dispatch adds 49 minutes. Her answer gives those facts, and then ends, in bold, "It's
  a tie: some best plans give Ida a nearest courier, and some don't." That's true, but every best plan
  reaches her within 2 minutes. Should the finding say when the real dispatch was no best plan?
- **A double click on a courier's bin removes two couriers.** In the first example, double-click Ben's.
  Cleo slides under the pointer and goes too, with no message. One Undo brings back only Cleo.
- **In the last row, a second entry is added to the first.** Click Eli's time for Tom, and type `7`,
  Enter, `9`, Enter. The time is 79. In any other row, Enter moves down and the 9 replaces what's there.
  Also, Escape doesn't drop an unfinished entry, as it would in a spreadsheet.
- **In high-contrast mode** (forced colors, as Chromium emulates them), the covering lines and the bars
  aren't drawn, and the forced cell in section 3 looks empty.
- Two slight ones. Undo keeps only the last 1,000 changes. And on a phone, with one-letter order names,
  a forcing cost of 1,000 minutes or more overlaps the next cell's.

### Tried, with no fault found

All of it was on the built page, in Chromium alone.

- Every step of 250 random replays of up to 8 by 8, with crosses, marks and forcing: 2,685 steps. The
  worksheet's numbers, its old values, the amounts in its margins and what each caption says were compared
  with separate arithmetic, including with M.
- About 1,000 random clicks and entries, starting with the replay playing. The table on the screen always
  matched the saved one, and the keys for Undo and Redo went through every version exactly.
- Coming back by the browser's Back button, or to a frozen tab, after another tab's edit. An unfinished
  entry while another tab removes a row. A save from before marks, and saves that break a rule.
- `Ctrl+Z` inside both dialogs, the customers' tabs by keyboard, and sorted waits after a removal.
- Names such as `__proto__`, `<b>x</b>`, Hebrew, Chinese and emoji, shown, copied and pasted back. The same
  table pasted twice over, and pastes of 20,000 rows, which are refused within 3 s.
- Dark mode, and five tables at 16 widths from 344 to 1920 pixels, with no sideways scroll.
