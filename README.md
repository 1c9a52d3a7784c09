# Splitting the Slate

A web page that cracks a table along its most revealing questions. Each row is a fleck in a slab of slate, and the successes are gold. Tap a piece, and it breaks along the question that best separates gold from gray. Then pour in the rows that were held back, and see whether the pattern holds. It's a decision tree that you grow by hand.

    stet run --watch    # serves it at http://127.0.0.1:8080
    stet test           # most page tests need Chromium
    stet prove

It's written in Stet, whose pages are experimental. It has only been tried in Chromium.

## Using it

- **Tap a fragment** to crack it, or press **Crack all mixed**. Point at a fleck to read its row. Pinch, or use the buttons under the canvas, to zoom. Then drag to look around, or tab to the canvas and use the arrows.
- **Pour the held-back rows.** They fall through the cracks into a tray under each fragment, and the page gives a verdict.
- **Layers** lists the fragments from richest to poorest. **Piece** shows each column's best question, and lets you crack by another, mend a crack or read the rows. Tap a crack or a caption to open it there. **Forecast** follows a new row down the cracks. **Setup** has the outcome, the smallest piece, the held-back share, whether repeated rows count once, the columns to ask about and how each is read.
- **Your own table** takes a CSV file, or cells pasted from a spreadsheet. It stays in the browser, and keeps its cracks if you add rows. There's room for one, so the page asks before a file or an older draft takes away any of your rows. It also asks before a table with other headings replaces yours, since your cracks and setup go too. Typing or pasting under the same headings is an edit, and asks nothing. The three samples are made up, and one of them is pure chance.

If your saved table can no longer be read, the fossil sample stands in. The page says so and gives the reason, and the text is still under **Your own table**.

Your work is saved in the browser. Undo takes back your last 200 changes, but a reload empties it, and so does a change in another tab. Rows that you've typed are only saved once you make the slab, and until then the browser asks before you leave, though a phone may not.

Tabs share your work, and none takes away rows that another has saved unless you agree. A tab whose save has failed stops following the others. If one of them then changes your table, that tab saves nothing while it has a different table of its own, and says so at your next step. If it has no rows of its own to lose, or once you've undone them, that step gives it the other tab's work.

## The rules that it keeps

The *slab* has the rows that decide the cracks. The *sieve* has the held-back rows, and any with no outcome. A *strike* is your request to crack a piece.

The proofs have three limits, which apply to every rule below:

- **They start once your text has been split into rows and cells.** That step is only tested. So is the rule that quotes never join or split rows without the page saying so. The text can't always settle what a quote means, and the next section gives that rule's limits.
- **What a cell means is only tested.** That's whether it's blank, a success or a real date, what amount and unit it has, and whether an automatic column is numbers, dates, times or names. If a column is misread, its cracks are the best for that misreading.
- **They stop short of the screen.** The drawing, the wording, the figures, the verdict, the controls and saving are only tested, and no proof rules out a crash or a freeze.

**Every row lies in exactly one fragment, and missing answers follow a labeled side.**

- Proved: each row goes once to the slab or the sieve, with its own answers and outcome, unless it's a repeat that you chose to count once. Any row, even a new one, belongs to exactly one fragment and one layer. A blank takes the side that its crack has for blanks.
- Only tested: that the row is drawn in that fragment, and that "or blank" is written on that side.

**With Count repeated rows once ticked, each different row is counted exactly once.**

- Proved: exactly one copy of each row is kept. It's the first copy that belongs in the slab, or if none does, the first in the sieve. With the tick off, no row is left out. With no repeats, the tick changes nothing about the slab, the sieve or the columns. The count of extra copies is right, and so are the verdict's counts of the rows drawn and of those with a copy in the slab.
- Only tested: that the spaces around a cell are ignored.

**Each automatic split is the best single-column question that leaves both pieces large enough.** "Best" means the least Gini impurity, compared exactly, among these questions:

| A column of | can be asked |
|-|-|
| numbers (1.2, 1.2 m), dates (2026-05-31, 31/05/2026) or times (7:50, 7:50:00, 7:50 pm, 7 pm) | whether it's at most some value |
| dates | whether its month is in any group of months, and likewise its weekday |
| up to 12 names | whether it's in any group of them |
| 13 to 60 names, with at least five answers a name on average | whether it's in any group of them |
| any other names, such as ids | whether it's one particular name. Setup says "one at a time" |
| any of those | whether it's blank. Every other question is tried with the blanks on each side |

- Proved: every crack leaves at least the smallest piece on both sides. No such question beats an automatic crack, or the first question in Piece. Each other question in Piece is the best for its column, and so is a crack made by it. Unless the piece is pure, a column is only missing there if none of its questions leaves both sides large enough.
- Only tested: that the formula is the textbook's Gini, how ties are broken, and the order of the other questions in Piece.

**The questions go by your columns as Setup has them.**

- Proved: the outcome is never asked about, and nor is an unticked column, month or weekday. Every other one can be, with every answer that the slab has in it. Changing one tick changes no other, and a column that you set to Names or Numbers is read that way.
- Proved: a limit divides amounts by their size, even ones that the slab lacks, and different names in the slab are told apart. Whether a column's names can be grouped is decided once, from the whole slab's answers, without its blanks. Dates are read month first exactly when more of the slab's are real dates that way. Of the units that were found in a column, one is chosen by the rule in the next section.
- Only tested: which names a group has, that a name which the slab lacks takes the side that says "not", and the count of answers that were taken as blank.

**A row's month and weekday are those of its own date.**

- Proved: this holds in the slab, in the sieve and for any new row. They're blank exactly when the date is, and one that the slab lacks is never taken for another. Every column of dates offers them, except the outcome, and no other column does.
- Only tested: that Forecast passes on what you typed, and that they're listed in the calendar's order.

**The slate has the cracks that you struck, and no others.** Your strikes are saved, and the slate is made again from them.

- Proved: each crack comes from a strike, and asks about the column, month or weekday that you chose, if you chose one. Striking never changes the slab's rows or the smallest piece. A struck piece only stays whole if it's pure, no question that the strike allows leaves both sides large enough, there are already 64 fragments, or the piece didn't exist until a later strike.
- Only tested: which strikes a tap, a mend or **Crack all mixed** saves, and that they make the same cracks again.

**Held-back rows never influence where the slate breaks.**

- Proved: change the rows in the sieve, or add more to it at the end of the table, and the same setup and strikes give the same cracks. Each column is read the same way and offers the same questions, the slab keeps the same copy of a repeated row, and the smallest piece starts at the same number.
- Proved: what the held-back rows say has no effect on whether a table is found to have an outcome, on its suggested outcome, success and setup, or on Setup's choices.
- Only tested: that a held-back row's bytes don't change another row's characters, that a table with an outcome is accepted, that the suggestion is sensible, and that the draw holds back the share that you chose.
- Not covered: a held-back row with too many cells, or with quotes that can't be read or look like strays, gets the whole table refused. A stray quote in one can still make a cell of the lines after it, which the page tells you of. A new table's outcome is suggested from every row that the first draw doesn't hold back, even one that has no outcome or that a later draw holds back.

**While your table keeps its headings, only you change its outcome and its success.** The headings have to be exactly the same, even in their capitals and their order.

- Proved: such a table is never refused for lacking an outcome. It keeps its outcome, its success, its strikes and the rest of its setup, except that the smallest piece follows the slab's size until you change something in Setup. The outcome and the success are always among Setup's choices.
- Proved: a saved table that can no longer be read gets its strikes and its setup back when you mend its rows, so long as its outcome was saved with it.
- Proved: a table with other headings starts with no cracks and the suggested setup. A refused table changes nothing, and your own table never touches your work on the samples.
- Only tested: that the outcome and the success outlast a new draw and a reload, and that the page asks before it takes other headings.

**Saved work opens with its own table, setup and strikes.**

- Proved: the steps that open it give those, and if your table's text can't be used and a sample stands in, they give a reason.
- Only tested: that the page takes those steps, which is a few lines of work.stet.

Anything that isn't called proved here is at most tested. The page tests read back the notebook's figures, the canvas's words and some of its pixels, and check that no button lies over the canvas. They follow each row by those words, and check each caption and tray against their own count. They don't read words that are moving, zoomed in on, or cut short to fit.

## What the brief left open

- One row is drawn at random from each run of four, or of the number that you choose, so adding rows doesn't change which earlier ones are drawn. A row with no outcome waits with them, even if all its cells are empty, and is poured but not scored.
- The draw goes by position, so inserting or deleting a row draws the later ones afresh, and **Your own table** says to add rows at the end.
- Rows are repeats if all their cells are written the same, apart from capitals and spaces at either end. That includes the outcome and the unticked columns. 2 and 2.0 differ, and so do two ways of writing a blank, but a cell's quotes don't count, and a cell that a short row lacks is an empty one. Setup counts the extra copies in the whole table, so three rows alike make two.
- **Count repeated rows once** starts unticked. With it on, a row and its repeats are one row in everything but the table's text, its row numbers, the draw and the limits of 8 and 10,000, which all go by the rows as written. It's a change in Setup like any other, so the smallest piece stays the number that it was.
- With that tick on, a row is only held back if all its copies are. Otherwise it's in the slab, with the number and the capitals of its first copy there, since a held-back copy that took it away could move a crack. So a table with many repeats holds back less than the share that you chose, and adding a copy of a held-back row can move that row to the slab. A row in the sieve goes by its first copy.
- A column can become the outcome if the rows that aren't held back give it two to six different answers, and a new table with no such column is refused. The suggestion goes by the first draw, and Setup's choices by the present one. Once a column is the outcome it can have any number of answers, and Setup offers each as the success. Any other answer that isn't blank is a failure. If no row of the slab is a success, it stays whole.
- Earlier versions didn't save a suggested outcome, so a table that they saved gets today's suggestion. If only its held-back rows offer an outcome, it still opens, with that one and a whole slab.
- The smallest piece is a 24th of the slab's rows, and at least 2. It follows the slab's size until you change something in Setup, and then stays as it is, even in a new draw.
- In a file, whatever is valid UTF-8 is read as that, and any other byte as Windows-1252, so one row's encoding never changes another's. Windows-1252 that happens to be valid UTF-8, such as É’, is misread.
- Cells are separated by tabs if the headings are, and otherwise by whichever of `;`, `,` and `|` the headings have most of, with a tie going to the first. Marks in quotes don't count, and those in brackets or before a space only count in a tie. If that guesses wrong, put the heading in quotes.
- A quote that's alone in its cell, apart from spaces, is a ditto mark, and so is `""""`, which is how a spreadsheet saves one. It counts as blank, not as the cell above, and never opens a quoted cell.
- Any other cell in quotes can have several lines. But if two of its row's lines each have a cell for every heading and nothing more, with no space after a separator, its quotes may be strays. The table is then refused, and the reason names the row. That goes for a table that an earlier version saved, too, until you mend the row.
- Above the canvas, the page says how many ditto marks and cells of several lines your table has, if any, and the first row with each. Check those rows, since the rule has limits:
  - A real quoted cell that starts with a separator or a line break, even after spaces, is read as a ditto mark. The rest of it moves to the next cell or the next row, or gets the table refused.
  - Stray quotes still make one cell of the rows between them if those are short or long, or have a space after a separator. A ditto mark can close such a cell. Those rows are then in no fragment, and the cracks can move even if the quotes were in held-back rows.
  - A real note whose lines look like whole rows is refused, until you put it on one line.
- A cell is blank if it's empty or a ditto mark, or says ?, -, NA, N/A, NaN, null or unknown. A column is numbers if nine in ten of its answers are, and a word among them counts as blank. Capitals don't matter.
- A date may have slashes, with a day and a month of one or two digits, and then a year of four. The day comes first throughout a column, unless more of the slab's answers there are real dates with the month first. These dates may be mixed with ones like 2026-05-31, and if the slab has any of them, Setup says "day first" or "month first".
- A time may have seconds, which count. With an hour from 1 to 12 it may end in am or pm, with or without a space, and then needs no minutes. 12:10 am is just after midnight.
- A typeset minus (−) is a minus, so on its own it's blank too. Only the outcome keeps it as it's written, so that a table with + and − for its yes and no still works.
- `1.200` is read as 1.2, and so as less than 950, unless other cells show that the column's points mark thousands.
- A number may be followed by a unit, with or without a space. That's one word of letters, ° and /, which doesn't begin with / and isn't am or pm. Capitals don't matter, and nor does a final s straight after two letters, so hour and hours are one unit, but m and ms are two.
- A column has no unit if nine in ten of the slab's numbers there are bare. Otherwise it has the commonest, and a tie goes to the one in the earliest row. Numbers with either decimal mark count toward that. A bare number is read in any column, one with another unit is like a word, and nothing is converted.
- Setup can read any column but the outcome as **Names**, which takes every answer for a name, or as **Numbers**, however few it has. Its other answers then count as blank, and with no numbers at all it's never asked about. Under any reading, Setup counts the slab's answers that were taken as blank, and quotes the first.
- A column that's read as dates also offers its month and its weekday, unless it's the outcome. They're asked like names, listed from Jan to Dec and from Mon to Sun, and blank wherever the date is. They don't count toward the 60 columns, and Forecast works them out from the date. If the table lacks that one, Forecast's words say "not", though the signpost may only list the table's own.
- The date, its month and its weekday each have their own tick. The month starts ticked and the weekday unticked, but in work that an earlier version saved with the date unticked, the month starts unticked too. Such work keeps its strikes on the same columns, though an automatic crack may now be by month.
- A crack that you chose by month or weekday is skipped while that's unticked or isn't on offer, and comes back with it unless you've cracked or mended since. Choosing the first question in Piece makes an automatic crack, as a tap does.
- Held-back rows and Forecast are read as the slab's column is, and a limit is shown as it was written.
- Ties go to the earlier column and the simpler question, though among the groups of over 12 names it may not be the very simplest. A date comes before its month, then its weekday, and then the next column. If a piece has no blanks, they're sent to its larger side. Every crack labels a side for them, even where an earlier crack has already taken them away.
- A signpost that can't fit its names gives the first few and counts the rest, as in "not P02, P04 or 18 more". A name that's alone, or a pair of limits, is cut short if it's too long. Layers and Piece give them in full.
- A piece is nearly pure when its rarer outcome is at most a tenth of it, and at most a third of what the slab's rarer outcome is of the slab. **Crack all mixed** leaves such a piece alone, but a tap still cracks it.
- When the setup or the rows change, the same places in the tree are cracked afresh, so an automatic crack is always the best for the present rows.
- A fragment is rich if it has more than the slab's share of successes. The pattern holds if held-back rows succeed more often in rich fragments than in poor ones, by over two standard errors. It's weaker if that gap falls short of the slab's by over a third, and by over two standard errors. With under five held-back rows on either side, there's no verdict.
- Of the rows with an outcome that the draw picks, as they're written, the verdict says how many have a copy in the slab, if any do. With Count repeated rows once off, it warns that it may be too kind, and points to that tick. With it on, it says that those rows weren't held back, and suggests holding back more or deleting the copies. Neither changes its headline or its figures.
- You may pour as often as you like. Every verdict says that changing the cracks or the draw after seeing it makes the next one less trustworthy.
- A table can have 8 to 10,000 rows and up to 60 columns, and a slate up to 64 fragments. With 10,000 rows of 11 columns, the first few rounds of cracks took about half a second each, and with 60 columns about three seconds, during which the page doesn't respond. One column of 60 names adds a few tenths of a second to a round, or nearly a second with 64 fragments, and a table of 59 such columns takes two to five seconds. With 59 columns of dates, a round takes about a second, and a change in Setup about three. With 60 columns, looking for repeats adds up to about a tenth of a second to opening Setup or changing it, as much again to a change with the tick on, and up to half a second to the verdict. A browser saves only about 5 MB, and the page says so if a table doesn't fit.

## The code

In site/src, rules/ has the rules and their proofs, and picture/ has the shapes, the layout and the painting. The files beside them hold the page's state, and views/ has the markup. Paint words with `ink.write`, which is how the tests see them.

It uses Stet's look, icons, tabs, dialogs, toasts, tooltips, shortcuts, uploads, data table, undo, gestures and zoom buttons. It leaves out these parts:

- extra/zoomable's frame scales what's inside it, which would blur the canvas. The page takes extra/gestures, and paints again.
- extra/tree_view would repeat the canvas's tree. The layers are in order of richness, so they're a plain list.
- extra/panes is for panes that people resize. The notebook has one good width, and goes under the canvas on a phone.
- widgets/menus isn't needed, since no choice has markup in it and a `<select>` does the job.
