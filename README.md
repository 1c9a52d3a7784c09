# Splitting the Slate

This web page finds which questions best predict a yes-or-no column of a table. A fossil hunter could give it her log of outings, and learn that she mostly finds something in shale at low tide. It's a decision tree that you grow by hand.

The page draws most of the rows as flecks in one stone, the *slab*, with the successes in gold. It holds the other rows back in a *sieve*. When you tap the slab, it cracks in two along the question that best separates gold from gray, and you can crack each piece again. Each request to crack one is a *strike*. A piece that hasn't been cracked is a *fragment*. At the end you pour the sieve's rows down the cracks, and a verdict says whether the pattern holds for them too.

## Try it

The page is written in Stet, whose pages are experimental, and it has only been tried in Chromium. Run this at the top of the project, and open http://127.0.0.1:8080.

    stet run

It starts with one of three made-up samples, of which Lucky socks is pure chance. To use a table instead, press **Your own table**, paste this one, and press **Make the slab**.

```csv
Rock,Tide,Found
shale,0.4,yes
chalk,0.7,yes
shale,2.9,no
chalk,3.4,no
chalk,1.1,yes
shale,0.9,yes
shale,2.2,no
chalk,2.6,no
shale,1.5,yes
chalk,1.5,yes
chalk,3.8,no
shale,3.1,no
shale,0.6,yes
shale,1.2,yes
chalk,2.0,no
chalk,2.4,no
chalk,0.3,yes
shale,1.3,yes
shale,3.6,no
chalk,2.8,no
```

1. Open **Setup**, and set **Hold back** to "1 row in 2". With the usual one in four, a table this small would get "Too few rows to tell".
2. Press **Crack all mixed**, and open **Layers**. It lists two fragments. In "Tide: up to 1.5", 5 of 5 rows are successes, and in "Tide: over 1.5", 0 of 5 are.
3. Press **Pour the held-back rows**. They fall into a tray under each fragment, and the verdict says "The pattern holds". It gives "5 of 5 held back" for the rich fragment and "0 of 5 held back" for the poor one.

The rest of the page works like this:

- **The canvas** shows a row when you point at its fleck. Pinch, or use the buttons under it, to zoom. Then drag to look around, or tab to the canvas and use the arrows.
- **Layers** lists the fragments from the richest to the poorest.
- **Piece** shows each column's best question, and lets you crack by another, mend a crack or read the rows. Tap a crack or a caption to open it there.
- **Forecast** follows a new row down the cracks.
- **Setup** has the outcome, the smallest piece, the held-back share, whether repeated rows count once, the columns to ask about and how each is read.

## What is proved, and what is only tested

`stet prove` checks the proofs, and `stet test` runs the tests, most of which need Chromium. Anything that isn't called proved here is at most tested. The proofs have three limits, which apply to every rule:

- **They start once your text has been split into rows and cells.** That step is only tested, and so is all that [Quotes](#quotes) says.
- **What a cell means is only tested.** That's whether it's blank, a success or a real date, what amount and unit it has, and whether an automatic column is numbers, dates, times or names. If a column is misread, its cracks are the best for that misreading.
- **They stop short of the screen.** The drawing, the wording, the figures, the verdict, the controls and saving are only tested, and no proof rules out a crash or a freeze.

The page tests read back the figures beside the canvas, the canvas's words and some of its pixels, and check that no button lies over it. They follow each row by those words, and check each caption and tray against their own count. They don't read words that are moving, zoomed in on, or cut short to fit.

### The three rules of SPEC.md

**1. Every row lies in exactly one fragment, and missing answers follow a labeled side.**

It's proved that each row goes once to the slab or the sieve, with its own answers and outcome, unless it's a repeat that you chose to count once. Any row, even a new one, belongs to exactly one fragment and one layer. A blank takes the side that its crack has for blanks.

It's only tested that the row is drawn in that fragment, and that "or blank" is written on that side.

**2. Each automatic split is the best single-column question that leaves both pieces large enough.**

It's proved that every crack leaves at least the smallest piece on both sides. No question under [Cracks](#cracks) that does so beats an automatic crack, or the first question in Piece. Each other question in Piece is the best for its column, and so is a crack made by it. Unless the piece is pure, a column is only missing there if none of its questions leaves both sides large enough.

It's only tested that the formula is the textbook's Gini, how ties are broken, and what order the other questions in Piece have.

**3. Held-back rows never influence where the slate breaks.**

It's proved that you can change the rows in the sieve, or add more to it at the end of the table, and the same setup and strikes give the same cracks. Each column is read the same way and offers the same questions, the slab keeps the same copy of a repeated row, and the smallest piece starts at the same number. What the held-back rows say also has no effect on whether a table is found to have an outcome, on its suggested outcome, success and setup, or on Setup's choices.

It's only tested that a held-back row's bytes don't change another row's characters, that a table with an outcome is accepted, that the suggestion is sensible, and that the draw holds back the share that you chose.

The rule has three exceptions. A held-back row with too many cells, or with quotes that can't be read or look like strays, gets the whole table refused. A stray quote in one can [join it to the rows after it](#quotes). And a new table's outcome is suggested from every row that the first draw doesn't hold back, even one that has no outcome or that a later draw holds back.

### The other proofs

**The slate has the cracks that you struck, and no others.** It's proved that each crack comes from a strike, and asks about the column, month or weekday that you chose, if you chose one. Striking never changes the slab's rows or the smallest piece. A struck piece only stays whole if it's pure, no question that the strike allows leaves both sides large enough, there are already 64 fragments, or the piece didn't exist until a later strike. It's only tested which strikes a tap, a mend or **Crack all mixed** saves, and that they make the same cracks again.

**The questions go by your columns as Setup has them.** It's proved that the outcome is never asked about, and nor is an unticked column, month or weekday. Every other one can be, with every answer that the slab has in it. Changing one tick changes no other, and a column that you set to Names or Numbers is read that way. A limit divides amounts by their size, even ones that the slab lacks, and different names in the slab are told apart. Whether a column's names can be grouped is decided once, from the whole slab's answers, without its blanks. The order of day and month, and the choice among the units that were found, follow the rules under [Cells and columns](#cells-and-columns). It's only tested which names a group has, that a name which the slab lacks takes the side that says "not", and how many answers Setup says were taken as blank.

**A row's month and weekday are those of its own date.** It's proved that this holds in the slab, in the sieve and for any new row. They're blank exactly when the date is, and one that the slab lacks is never taken for another. Every column of dates offers them, except the outcome, and no other column does. It's only tested that Forecast passes on what you typed, and that they're listed in the calendar's order.

**With Count repeated rows once ticked, each different row is counted exactly once.** It's proved that the one copy kept is the one that [Repeated rows](#repeated-rows) names. With the tick off, no row is left out. With no repeats, the tick changes nothing about the slab, the sieve or the columns. The count of extra copies is right, and so are the verdict's counts of the rows drawn and of those with a copy in the slab. It's only tested that the spaces around a cell are ignored.

**While your table keeps its headings, only you change its outcome and its success.** It's proved that such a table is never refused for lacking an outcome, and keeps all that [Changing your table](#changing-your-table) says. So does an unreadable table whose rows you mend, if its outcome was saved with it. The outcome and the success are always among Setup's choices. A table with other headings starts with no cracks and the suggested setup. A refused table changes nothing, and your own table never touches your work on the samples. It's only tested that the outcome and the success outlast a new draw and a reload, and that the page asks before it takes other headings.

**Saved work opens with its own table, setup and strikes.** It's proved that the steps that open it give those, and that they give a reason if a sample has to stand in for your table. It's only tested that the page takes those steps, which is a few lines of work.stet.

## The rules in detail

### Tables and files

- **Your own table** takes a CSV file of up to 10 MB, or cells pasted from a spreadsheet. A table can have 8 to 10,000 rows, and up to 60 columns.
- In a file, whatever is valid UTF-8 is read as that, and any other byte as Windows-1252, so one row's encoding never changes another's. Windows-1252 that happens to be valid UTF-8, such as É’, is misread.
- Cells are separated by tabs if the headings are, and otherwise by whichever of `;`, `,` and `|` the headings have most of, with a tie going to the first. Marks in quotes don't count, and those in brackets or before a space only count in a tie. If that guesses wrong, put the heading in quotes.

### Quotes

The text can't always settle what a quote means, but quotes never join or split rows without the page saying so. Above the canvas, it says how many ditto marks and cells of several lines your table has, if any, and gives the first row with each. Check those rows.

- A quote that's alone in its cell, apart from spaces, is a ditto mark, and so is `""""`, which is how a spreadsheet saves one. It counts as blank, not as the cell above, and never opens a quoted cell.
- So a real quoted cell that starts with a separator or a line break, even after spaces, is read as a ditto mark. The rest of it moves to the next cell or the next row, or gets the table refused.
- Any other cell in quotes can have several lines. But if two of its row's lines each have a cell for every heading and nothing more, with no space after a separator, its quotes may be strays. The table is then refused, and the reason names the row. That happens to a real note whose lines look like whole rows too, until you put it on one line.
- Stray quotes still make one cell of the rows between them if those are short or long, or have a space after a separator. A ditto mark can close such a cell. This is an exception to the first and third rules of SPEC.md: those rows are in no fragment, and the cracks can move even if the quotes were in held-back rows.

### Cells and columns

- A cell is blank if it's empty or a ditto mark, or says ?, -, NA, N/A, NaN, null or unknown. Capitals don't matter, there or in a name.
- A column is numbers if nine in ten of its answers are, and a word among them counts as blank. Held-back rows and Forecast are read as the slab's column is.
- Setup can read any column but the outcome as **Names**, which takes every answer for a name, or as **Numbers**, however few it has. Its other answers then count as blank, and with no numbers at all it's never asked about. Under any reading, Setup counts the slab's answers that were taken as blank, and quotes the first.
- A typeset minus (−) is a minus, so on its own it's blank too. Only the outcome keeps it as it's written, so that a table with + and − for its yes and no still works.
- `1.200` is read as 1.2, and so as less than 950, unless other cells show that the column's points mark thousands.
- A number may have a $, £, € or % sign. It may also be followed by a unit, with or without a space. That's one word of letters, ° and /, which doesn't begin with / and isn't am or pm. Capitals don't matter, and nor does a final s straight after two letters, so hour and hours are one unit, but m and ms are two.
- A column has no unit if nine in ten of the slab's numbers there are bare. Otherwise it has the commonest, and a tie goes to the one in the earliest row. Numbers with either decimal mark count toward that. A bare number is read in any column, one with another unit is like a word, and nothing is converted.
- A date is written like 2026-05-31, or with slashes, with a day and a month of one or two digits and then a year of four. A column may mix the two. The day comes first throughout a column, unless more of the slab's answers there are real dates with the month first. If the slab has any with slashes, Setup says "day first" or "month first".
- A time may have seconds, which count. With an hour from 1 to 12 it may end in am or pm, with or without a space, and then needs no minutes. 12:10 am is just after midnight.

### Months and weekdays

- A column that's read as dates also offers its month and its weekday, unless it's the outcome. They're asked like names, listed from Jan to Dec and from Mon to Sun, and blank wherever the date is. They don't count toward the 60 columns.
- The date, its month and its weekday each have their own tick. The month starts ticked and the weekday unticked.
- A crack that you chose by month or weekday is skipped while that's unticked or isn't on offer, and comes back with it unless you've cracked or mended since.
- Forecast works them out from the date. If the table lacks that one, Forecast's words say "not", though the signpost over the piece may only list the table's own.

### The outcome

- A column can become the outcome if the rows that aren't held back give it two to six different answers, and a new table with no such column is refused. The suggestion goes by the first draw, and Setup's choices by the present one.
- Once a column is the outcome it can have any number of answers, and Setup offers each as the success. Any other answer that isn't blank is a failure. If no row of the slab is a success, it stays whole.
- A row with no outcome waits in the sieve, even if all its cells are empty, and is poured but not scored.

### The draw

- One row is drawn at random from each run of four, or of the number that you choose, and is held back.
- The draw goes by position. So adding rows at the end doesn't change which earlier ones are drawn, but inserting or deleting a row draws the later ones afresh. **Your own table** says to add rows at the end.

### Repeated rows

- Rows are repeats if all their cells are written the same, apart from capitals and spaces at either end. That includes the outcome and the unticked columns. 2 and 2.0 differ, and so do two ways of writing a blank, but a cell's quotes don't count, and a cell that a short row lacks is an empty one. Setup counts the extra copies in the whole table, so three rows alike make two.
- **Count repeated rows once** starts unticked. With it on, a row and its repeats are one row in everything but the table's text, its row numbers, the draw and the limits of 8 and 10,000, which all go by the rows as written. It's a change in Setup like any other, so the smallest piece stays the number that it was.
- The copy that's kept, with its number and its capitals, is the first that belongs in the slab, or if none does, the first in the sieve. So a row is only held back if all its copies are, since a held-back copy that took it away could move a crack. A table with many repeats then holds back less than the share that you chose, and adding a copy of a held-back row can move that row to the slab.
- Of the rows with an outcome that the draw picks, as they're written, the verdict says how many have a copy in the slab, if any do. With the tick off, it warns that it may be too kind, and points to the tick. With it on, it says that those rows weren't held back, and suggests holding back more or deleting the copies. Neither changes its headline or its figures.

### Cracks

The best question is the one that leaves the least Gini impurity, compared exactly, among these:

| A column of | can be asked |
|-|-|
| numbers (1.2, 1.2 m), dates (2026-05-31, 31/05/2026) or times (7:50, 7:50:00, 7:50 pm, 7 pm) | whether it's at most some value |
| dates | whether its month is in any group of months, and likewise its weekday |
| up to 12 names | whether it's in any group of them |
| 13 to 60 names, with at least five answers a name on average | whether it's in any group of them |
| any other names, such as ids | whether it's one particular name. Setup says "one at a time" |
| any of those | whether it's blank. Every other question is tried with the blanks on each side |

- Ties go to the earlier column and the simpler question, though among the groups of over 12 names it may not be the very simplest. A date comes before its month, then its weekday, and then the next column.
- If a piece has no blanks, they're sent to its larger side. Every crack labels a side for them, even where an earlier crack has already taken them away.
- The smallest piece is a 24th of the slab's rows, and at least 2. It follows the slab's size until you change something in Setup, and then stays as it is, even in a new draw. A slate can have up to 64 fragments.
- A piece is nearly pure when its rarer outcome is at most a tenth of it, and at most a third of what the slab's rarer outcome is of the slab. **Crack all mixed** leaves such a piece alone, but a tap still cracks it.
- Your strikes are saved, and the slate is made again from them. So when the setup or the rows change, the same places in the tree are cracked afresh, and an automatic crack is always the best for the present rows. Choosing the first question in Piece makes an automatic crack, as a tap does.
- A limit is shown as it was written. A signpost that can't fit its names gives the first few and counts the rest, as in "not P02, P04 or 18 more". A name that's alone, or a pair of limits, is cut short if it's too long. Layers and Piece give them in full.

### The verdict

- A fragment is rich if it has more than the slab's share of successes. If none has, there's no pattern to test. With under five held-back rows in the rich fragments, or in the poor ones, there are too few to tell.
- The pattern holds if held-back rows succeed more often in rich fragments than in poor ones, by over two standard errors. It's weaker if that gap falls short of the slab's by over a third, and by over two standard errors.
- You may pour as often as you like. Every verdict says that changing the cracks or the draw after seeing it makes the next one less trustworthy.

### Changing your table

- A table with the same headings keeps its outcome, its success, its strikes and the rest of its setup, though a smallest piece that still follows the slab's size goes on doing so. The headings have to be exactly the same, even in their capitals and their order. Typing or pasting under them is an edit, and asks nothing.
- There's room for one table of your own. So the page asks before a file or an older draft takes away any of your rows. It also asks before a table with other headings replaces yours, since your cracks and setup go too.
- An edit keeps a file's name while the first line is written just as it was, and is otherwise called "My table".
- Rows that you've typed are only saved once you make the slab. Until then the browser asks before you leave, though a phone may not.

### Saving, Undo and tabs

- Your table and your work stay in the browser. It saves only about 5 MB, and the page says so if a table doesn't fit.
- Undo takes back your last 200 changes, but a reload empties it, and so does a change in another tab.
- Tabs share your work, and none takes away rows that another has saved unless you agree. A tab whose save has failed stops following the others. If one of them then changes your table, that tab saves nothing while it has a different table of its own, and says so at your next step. If it has no rows of its own to lose, or once you've undone them, that step gives it the other tab's work.
- If your saved table can no longer be read, the fossil sample stands in. That includes one with stray quotes that an earlier version took. The page says so and gives the reason, and the text is still under **Your own table**. Mending its rows brings back its strikes and its setup, so long as its outcome was saved with it.
- Earlier versions didn't save a suggested outcome, so a table that they saved gets today's suggestion. If only its held-back rows offer an outcome, it still opens, with that one and a whole slab.
- Work from before there were months keeps its strikes on the same columns, though an automatic crack may now be by month. If its date was unticked, the month starts unticked too.

## Known limits

- **Some amounts are put in the wrong order,** and the only sign is the range in Setup. One `2,00` among heights such as `1,100` has the whole column read with decimal commas. `40:30` counts as later than `1:00:30`, and `850` as larger than `1.9k`.
- **The wrong success can be suggested.** With `T` and `F`, `1.0` and `0.0`, `positive` and `negative`, or `oui` and `non`, it's the second. The legend shows the choice, and Setup can change it. A column of `+` and `-`, or of `x` and empty cells, can't become the outcome at all.
- **A mistyped outcome counts as a failure,** as `yse` does. So does a second line of headings, if you paste two exports together.
- **Dates with times are names,** so no limit is found in a column like `2026-05-01 07:50`. So are amounts with a no-break space before € or %.
- **Layers is slow with a column of notes,** or of dates with times. With 10,000 rows and 64 fragments, opening it took 8 to 13 seconds, and a reload up to 19.
- **Any large table makes the page pause.** With 10,000 rows, a round of cracks takes about half a second for 11 columns, and three seconds for 60. A column of 60 names adds up to a second, and 59 of those take two to five. With 59 columns of dates, a round takes about a second, and a change in Setup three. Looking for repeats in 60 columns adds a tenth of a second to opening or changing Setup, as much again with the tick on, and up to half a second to the verdict.
- **Undo can lose your only copy of a table.** If you undo back past pasting it and then crack a sample, Redo ends with no question asked.
- **Some quotes get the whole table refused,** such as those in `Cove, "sun",3,no` or in the cell `"Big" cove`.
- **Capitals matter in some languages.** `İzmir` and `izmir` are two names, and their rows aren't repeats. The same goes for `Straße` and `STRASSE`, and for an é that's written as one character or as two.
- **Forecast can't be given a name that the slab lacks.** Its "(blank)" needn't take the side that says "not".
- **Pointing at a fleck can read its neighbor's row** where two overlap.

## A guide to the code

Everything is in site/src. A table passes through the files of rules/ in this order, and the proofs are beside the code that they're about.

1. encoding.stet turns a file into text. sheet.stet makes rows and cells of that, with the help of separator.stet and quoting.stet.
2. setup.stet has the saved choices. outcome.stet finds the columns that could be the outcome, and suggestion.stet makes a new table's setup.
3. draw.stet picks the rows to hold back. deal.stet sends each row to the slab or the sieve, and uses repeats.stet to leave out copies.
4. cell.stet and units.stet read one cell, and reading.stet chooses a column's kind. column.stet gives its values codes, and calendar.stet makes columns of its months and weekdays. codebook.stet holds all of those columns, and turns a row's cells into codes.
5. dig.stet joins steps 3 and 4 into a `Dig`, which has the slab and the held-back rows. Most of the claims about rows are there.
6. search.stet finds the best question, with question.stet, counting.stet, groups.stet and tally.stet. slate.stet keeps the pieces and the cracks.
7. trial.stet gives the verdict, and drawn_copies.stet counts the copies that it warns of. wording.stet describes a piece, and notes.stet a table.

A *topic*, in topic.stet, is what a question is about: a column, or its month or its weekday. A number called `column` is always a position among the table's headings, and one called `topic_index` is a position among the topics.

Above rules/, plan.stet has what's saved, and opening.stet gets from that to a table. losses.stet has the rules against losing one, saving.stet has storage and Undo, and work.stet has the person's moves. The other files there hold the rest of the page's state and the samples. views/ has the markup, and picture/ has the shapes, the layout and the painting. Paint words with `ink.write`, which is how the tests see them.

A module's own tests are beside it. tests/ has a file for each subject that crosses modules, and tests/helpers/ has what they share: the page's steps, made-up logs, saved work and the canvas's geometry. Its by_hand.tests and fossils.tests work out answers without the page's code. Keep those, the tests' Gini and the spec functions apart from the code that they check, even where they look like copies of it.

The page uses Stet's look, icons, tabs, dialogs, toasts, tooltips, shortcuts, uploads, data table, undo, gestures and zoom buttons. It leaves out these parts:

- extra/zoomable's frame scales what's inside it, which would blur the canvas. The page takes extra/gestures, and paints again.
- extra/tree_view would repeat the canvas's tree. The layers are in order of richness, so they're a plain list.
- extra/panes is for panes that people resize. The notebook beside the canvas has one good width, and goes under it on a phone.
- widgets/menus isn't needed, since no choice has markup in it and a `<select>` does the job.
