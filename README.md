# Splitting the Slate

A web page that cracks a table along its most revealing questions. Each row is a fleck in a slab of slate, and the successes are gold. Tap a piece, and it breaks along the question that best separates gold from gray. Then pour in the rows that were held back, and see whether the pattern holds. It's a decision tree that you grow by hand.

    stet run --watch    # serves it at http://127.0.0.1:8080
    stet test           # most page tests need Chromium
    stet prove

It's written in Stet, whose pages are experimental. It has only been tried in Chromium.

## Using it

- **Tap a fragment** to crack it, or press **Crack all mixed**. Point at a fleck to read its row. Pinch, or use the buttons under the canvas, to zoom. Then drag to look around, or tab to the canvas and use the arrows.
- **Pour the held-back rows.** They fall through the cracks into a tray under each fragment, and the page gives a verdict.
- **Layers** lists the fragments from richest to poorest. **Piece** shows each column's best question, and lets you crack by another, mend a crack or read the rows. Tap a crack or a caption to open it there. **Forecast** follows a new row down the cracks. **Setup** has the outcome, the smallest piece, the held-back share, whether repeated rows count once, the columns to ask about and how each is read.
- **Your own table** takes a CSV file, or cells pasted from a spreadsheet. It stays in the browser, and keeps its cracks if you add rows. There's room for one, so the page asks before a file or an older draft takes away any of your rows. The three samples are made up, and one of them is pure chance.

If your saved table can no longer be read, the fossil sample stands in. The page says so and gives the reason, and the text is still under **Your own table**.

Your work is saved in the browser, and Undo takes back any change since the page was opened. Rows that you've typed are only saved once you make the slab, and until then the browser asks before you leave, though a phone may not.

## The rules that it keeps

**Every row lies in exactly one fragment, and missing answers follow a labeled side.** It's proved that each row of a table goes once to the slab or the sieve, with its own answers and outcome, unless it's an extra copy and repeats count once. It's also proved that any row at all, seen before or not, belongs to exactly one fragment and one layer, and that a blank takes the side that its crack names. That the page draws each row in its own fragment, and puts "or blank" on that side, is only tested. Those tests read the words on the canvas, follow each row by them, and check each caption and tray against their own count.

**With Count repeated rows once ticked, each different row is counted exactly once.** It's proved that exactly one copy of each row is in the slab or the sieve, that it's in the slab if any copy belongs there, and that it's the first copy on that side. It's proved that with the tick off no row is left out, and that in a table with no repeats the tick changes nothing about the slab, the sieve or the columns. The number of extra copies is proved too. Those proofs compare cells that have been read, apart from their capitals, so dropping the spaces around a cell is only tested. So are Setup's words, that the page's figures and lists go by the rows that count, and that the tick is saved.

**Each automatic split is the best single-column question that leaves both pieces large enough.** It's proved that every crack leaves at least the smallest piece on both sides, and that none of the questions below is cleaner than an automatic crack's. The same goes for the first question in Piece. The others there, and any crack made by one, are proved to be the best for their column, and unless the piece is pure, a column is only left out if it has no question to offer. "Cleaner" means less Gini impurity, compared exactly. That the formula agrees with the textbook's is only tested, and so are the order of the rest of that list and the breaking of ties.

| A column of | can be asked |
|-|-|
| numbers (1.2, 1.2 m), dates (2026-05-31, 31/05/2026) or times (7:50, 7:50:00, 7:50 pm, 7 pm) | whether it's at most some value |
| dates | whether its month is in any group of months, and likewise its weekday |
| up to 12 names | whether it's in any group of them |
| 13 to 60 names, with at least five answers a name on average | whether it's in any group of them |
| any other names, such as ids | whether it's one particular name. Setup says "one at a time" |
| any of those | whether it's blank. Every other question is tried with the blanks on each side |

Whether names are grouped is decided once for the whole slab, by its own rows, without their blanks. That's proved too. A name that the slab lacks takes the side that says "not", which is only tested, as are Setup's words and a signpost's count of the names that it leaves out.

The questions are asked of codes that stand for the cells. It's proved that the outcome and the unticked columns, months and weekdays are never asked about, and that every other one is open to the search, with every answer that the slab gives in it. It's proved that changing a tick changes no other, and that a column which Setup reads as names or as numbers is that. It's also proved that codes keep the order of their amounts, that a new amount falls on the proper side of each limit, and that each name in the slab has a code to itself. It's proved that dates are read month first just if more of the slab's are real that way. It's proved that a column's unit is chosen from those of its numbers by the rule below, but finding those is only tested. So is the rest of reading the cells: which are blank, which are successes, which are real dates, what kind an automatic column is, and what amount a cell stands for. So are which names a group has, and Setup's count of the answers that were taken as blank.

**A row's month and weekday are those of its own date.** It's proved for the slab, the sieve and any new row: each is blank just if the date is, and otherwise has the name that the calendar gives that date, or no name of the slab's if the slab lacks that one. It's also proved that they're offered for just the columns of dates that aren't the outcome. That Forecast passes on what you typed, and that they're listed in the calendar's order, is only tested.

**The slate has the cracks that you struck, and no others.** Your strikes are saved, and the slate is made again from them. It's proved that this keeps the slab's rows and smallest piece, and that each crack was struck, by the column, month or weekday that was named if there was one. It's also proved that a struck piece only stays whole if it's pure, no question that the strike allows leaves both sides large enough, there are 64 fragments, or it only broke off at a later strike. Which strikes a tap, a mend or **Crack all mixed** saves is only tested, and so is that they make the same cracks again.

**Held-back rows never influence where the slate breaks.** It's proved that if two tables differ only in the sieve, by what its rows say or by more of them at the end, the same setup and the same taps give the same cracks, and the usual smallest piece is the same. That covers deciding how each column's cells are read, its unit, whether it offers a month and a weekday, which values to ask about, whether names are grouped, and which copy of a repeated row the slab keeps. It's also proved that two tables of one size which differ only in the rows that are drawn are taken or refused alike, that they get the same outcome, success and setup, and that Setup has the same choices for both. It's only tested that a table with an outcome is taken, that the suggestion is sensible, and that the draw holds back the share that you chose.

Those proofs start from tables that have been read. It's only tested that a held-back row can't change how the others are read, by its marks, its quotes or its empty cells. One with too many cells, or a quote that's never closed, gets the table refused. A new table's suggested outcome goes by every row that the first draw leaves, including any that turn out to have no outcome.

**While your table keeps its headings, only you change its outcome and its success.** It's proved that a table with the same headings as the last is never refused for want of an outcome, and keeps the outcome and the success that it had, whether they were suggested or chosen. It keeps its strikes and the rest of its setup too, except that the smallest piece follows its slab's size until Setup is touched. A table with other headings starts whole, a refusal changes nothing, and neither touches your work on the samples. It's also proved that the outcome and the success are among Setup's choices. That Setup shows them, and that they outlast a new draw and a reload, is only tested.

The steps by which the page opens your saved work are proved to give the table, the setup and the strikes that those proofs are about, and to give a reason whenever a sample stands in for your table. The reason's words are only tested. That the page takes those steps, in a few lines of work.stet, is only tested.

All the rest is only tested: reading tables, the wording, the verdict, the layout, the controls, and that no button lies over the canvas. Page tests read back the notebook's figures, the canvas's words and some of its pixels. They don't read words that are on the move, zoomed in on, or cut short to fit. The proofs are about calls that return.

## What the brief left open

- One row is drawn at random from each run of four, or of the number that you choose, so adding rows doesn't change which earlier ones are drawn. A row with no outcome waits with them, even if all its cells are empty, and is poured but not scored.
- The draw goes by position, so inserting or deleting a row draws the later ones afresh, and **Your own table** says to add rows at the end.
- Rows are repeats if all their cells are written the same, apart from capitals and spaces at either end. That includes the outcome and the unticked columns. 2 and 2.0 differ, and so do two ways of writing a blank, but a cell's quotes don't count, and a cell that a short row lacks is an empty one. Setup counts the extra copies in the whole table, so three rows alike make two.
- **Count repeated rows once** starts unticked. With it on, a row and its repeats are one row in everything but the table's text, its row numbers, the draw and the limits of 8 and 10,000, which all go by the rows as written. It's a change in Setup like any other, so the smallest piece stays the number that it was.
- With that tick on, a row is only held back if all its copies are. Otherwise it's in the slab, with the number and the capitals of its first copy there, since a held-back copy that took it away could move a crack. So a table with many repeats holds back less than the share that you chose, and adding a copy of a held-back row can move that row to the slab. A row in the sieve goes by its first copy.
- A column can become the outcome if the rows that aren't held back give it two to six different answers, and a new table with no such column is refused. The suggestion goes by the first draw, and Setup's choices by the present one. Once a column is the outcome it can have any number of answers, and Setup offers each as the success. Any other answer that isn't blank is a failure. If no row of the slab is a success, it stays whole.
- Earlier versions didn't save a suggested outcome, so a table that they saved gets today's suggestion. If only its held-back rows offer an outcome, it still opens, with that one and a whole slab.
- The smallest piece is a 24th of the slab's rows, and at least 2. It follows the slab's size until you change something in Setup, and then stays as it is, even in a new draw.
- Cells are separated by tabs if the headings are, and otherwise by whichever of `;`, `,` and `|` the headings have most of, with a tie going to the first. Marks in quotes don't count, and those in brackets or before a space only count in a tie. If that guesses wrong, put the heading in quotes.
- A cell in quotes can have several lines. But if two of its row's lines each have a cell for every heading, with no space after a separator, its quotes are taken for strays, such as ditto marks. They're dropped, and each line is a row.
- A cell is blank if it's empty, or says ?, -, NA, N/A, NaN, null or unknown. A column is numbers if nine in ten of its answers are, and a word among them counts as blank. Capitals don't matter.
- A date may have slashes, with a day and a month of one or two digits, and then a year of four. The day comes first throughout a column, unless more of the slab's answers there are real dates with the month first. These dates may be mixed with ones like 2026-05-31, and if the slab has any of them, Setup says "day first" or "month first".
- A time may have seconds, which count. With an hour from 1 to 12 it may end in am or pm, with or without a space, and then needs no minutes. 12:10 am is just after midnight.
- A typeset minus (−) is a minus, so on its own it's blank too. Only the outcome keeps it as it's written, so that a table with + and − for its yes and no still works.
- `1.200` is read as 1.2, and so as less than 950, unless other cells show that the column's points mark thousands.
- A number may be followed by a unit, with or without a space. That's one word of letters, ° and /, which doesn't begin with / and isn't am or pm. Capitals don't matter, and nor does a final s straight after two letters, so hour and hours are one unit, but m and ms are two.
- A column has no unit if nine in ten of the slab's numbers there are bare. Otherwise it has the commonest, and a tie goes to the one in the earliest row. Numbers with either decimal mark count toward that. A bare number is read in any column, one with another unit is like a word, and nothing is converted.
- Setup can read any column but the outcome as **Names**, which takes every answer for a name, or as **Numbers**, however few it has. Its other answers then count as blank, and with no numbers at all it's never asked about. Under any reading, Setup counts the slab's answers that were taken as blank, and quotes the first.
- A column that's read as dates also offers its month and its weekday, unless it's the outcome. They're asked like names, listed from Jan to Dec and from Mon to Sun, and blank wherever the date is. They don't count toward the 60 columns, and Forecast works them out from the date. If the table lacks that one, Forecast's words say "not", though the signpost may only list the table's own.
- The date, its month and its weekday each have their own tick. The month starts ticked and the weekday unticked, but in work that an earlier version saved with the date unticked, the month starts unticked too. Such work keeps its strikes on the same columns, though an automatic crack may now be by month.
- A crack that you chose by month or weekday is skipped while that's unticked or isn't on offer, and comes back with it unless you've cracked or mended since. Choosing the first question in Piece makes an automatic crack, as a tap does.
- Held-back rows and Forecast are read as the slab's column is, and a limit is shown as it was written.
- Ties go to the earlier column and the simpler question, though among the groups of over 12 names it may not be the very simplest. A date comes before its month, then its weekday, and then the next column. If a piece has no blanks, they're sent to its larger side. Every crack labels a side for them, even where an earlier crack has already taken them away.
- A signpost that can't fit its names gives the first few and counts the rest, as in "not P02, P04 or 18 more". A name that's alone, or a pair of limits, is cut short if it's too long. Layers and Piece give them in full.
- A piece is nearly pure when its rarer outcome is at most a tenth of it, and at most a third of what the slab's rarer outcome is of the slab. **Crack all mixed** leaves such a piece alone, but a tap still cracks it.
- When the setup or the rows change, the same places in the tree are cracked afresh, so an automatic crack is always the best for the present rows.
- A fragment is rich if it has more than the slab's share of successes. The pattern holds if held-back rows succeed more often in rich fragments than in poor ones, by over two standard errors. It's weaker if that gap falls short of the slab's by over a third, and by over two standard errors. With under five held-back rows on either side, there's no verdict.
- You may pour as often as you like. Every verdict says that changing the cracks or the draw after seeing it makes the next one less trustworthy.
- A table can have 8 to 10,000 rows and up to 60 columns, and a slate up to 64 fragments. With 10,000 rows of 11 columns, the first few rounds of cracks took about half a second each, and with 60 columns about three seconds, during which the page doesn't respond. One column of 60 names adds a few tenths of a second to a round, or nearly a second with 64 fragments, and a table of 59 such columns takes two to five seconds. With 59 columns of dates, a round takes about a second, and a change in Setup about three. With 60 columns, looking for repeats adds up to about a tenth of a second to opening Setup or changing it, and as much again to a change with the tick on. A browser saves only about 5 MB, and the page says so if a table doesn't fit.

## The code

In site/src, rules/ has the rules and their proofs, and picture/ has the shapes, the layout and the painting. The files beside them hold the page's state, and views/ has the markup. Paint words with `ink.write`, which is how the tests see them.

It uses Stet's look, icons, tabs, dialogs, toasts, tooltips, shortcuts, uploads, data table, undo, gestures and zoom buttons. It leaves out these parts:

- extra/zoomable's frame scales what's inside it, which would blur the canvas. The page takes extra/gestures, and paints again.
- extra/tree_view would repeat the canvas's tree. The layers are in order of richness, so they're a plain list.
- extra/panes is for panes that people resize. The notebook has one good width, and goes under the canvas on a phone.
- widgets/menus isn't needed, since no choice has markup in it and a `<select>` does the job.
