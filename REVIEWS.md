# Reviews

The four bugs below have since been dealt with. So have the first review's items 1, 5 and 6 and the pasting in its item 4, and the second's item 1. README.md says what holds today.

## 2027-01-09, at 954caa6

I drove the built page in Chromium. On 138 random tables, with blanks, units, dates, times and repeats, a separate model followed each row by the words in Layers, and searched every question for each of 605 cracks. It agreed on every count and found no cleaner crack, and a reload changed no layer. I also tried odd cells and quotes, files in several encodings, the limits, 64 fragments, a table too large to save, two tabs, Forecast, and 2,500 random taps and clicks. Nothing panicked.

Below, **the log** has the headings `Place,Weather,Tide,Found` and 40 rows. Row n is `Cove,sun,n,no` up to 20, and `Cove,sun,n,yes` after that. Its slab has 30 rows and its sieve 10. One crack gives "Tide: over 20", 15 of 15, and "Tide: up to 20", 0 of 15.

### Bugs

**1. Ditto marks in two different columns swallow the rows between them, with no warning.**

- Input: the log, with `",sun,3,no` as row 3 and `Cove,",24,yes` as row 24. Paste it or choose it as a file, and press Crack all mixed.
- Right answer: all 40 rows and the log's own layers, as the page gives when both marks are under Place. SPEC.md says that every row lies in a fragment. README.md says that quotes are strays when two of the lines have a cell for every heading, and here all 22 do. Rows 3 and 24 are also both held back, so SPEC.md forbids them to move a crack.
- What it did: it took the table as 19 rows, 14 in the slab and 5 in the sieve. The layers were "Tide: over 2 (or blank)", 12 of 12, and "Tide: up to 2", 0 of 2. The text under Your own table isn't harmed.
- The same 21 rows go if the cells are separated by tabs, or if the second mark is an inch sign in a later column, as in `Cove,shale,24",yes`. With the marks the other way round (Weather in row 3, Place in row 24), the table is refused with "Row 3 has more cells than there are headings", which isn't so.

**2. Undo doesn't take back every change since the page was opened, so a replaced table can be gone for good.**

- Input: paste the log and reload. Paste another table over it. Then either (a) open the page in a second tab and press Crack all mixed there, or (b) press Draw again 200 times. Now press Undo in the first tab until it stops.
- Right answer: the log is back. README.md says "Undo takes back any change since the page was opened", and names no exception.
- What it did: in (a), Undo was disabled. In (b), it stopped after 200 steps. Both left the second table, with no way back to the log and nothing said.

### For the owner to decide

Each of these was seen, and could hurt a user, but follows README.md or could be meant.

1. **Other quotes that lose or invent rows without a warning.**
   - With a space after each comma, ditto marks under Place in rows 3 and 24 leave 19 rows of the 40. So they do if the table ends with a Notes column, and only row 24 has a cell there.
   - Two marks side by side, as in `",",4,no`, are read as one cell. The rest of the row moves left, and it's counted as having no outcome.
   - Under `Tide,Notes,Found`, a real note of two lines, `"ammonite,belemnite⏎shell,tooth"`, makes two rows. If that row is held back, it still adds a failure to the slab, and moves every later row in the draw.
2. **Amounts that are put in the wrong order without a warning.** The only sign is the range in Setup.
   - Heights of 100, 200 … 4,000, pasted from a spreadsheet, succeed over 500. Mistype the one cell 2,000 as `2,00`, and the whole column is read with decimal commas. Setup says "1,100 to 900", and the heights under 1,000 lie in "Height: over 3,900". The same heights written as 1.100 do that with no typo.
   - Race times of `40:30` to `59:30` count as later than `1:00:30`.
   - In a column of `850` and `1.9k`, 850 is the larger.
3. **Any unknown outcome is a failure.** `yes!` and `yse` in two rows turn 15 of 15 into 13 of 15. Pasting two exports together with both lines of headings adds a failed outing, whose Found is "Found".
4. **Two ways to lose the only copy of a table, with no question asked.** Paste over it and reload. Or undo back past pasting it, and then crack a sample, which ends Redo.
5. **Count repeated rows once can nearly empty the sieve.** With the log's rows pasted twice, it leaves 37 rows in the slab and 3 held back, and "The pattern holds" becomes "Too few rows to tell".
6. **Changing a capital in a heading starts the table afresh.** Setup's choices go too, including that tick, and nothing says so.
7. **Columns that are taken for names, one at a time,** so that a clean limit is never found: a date with a time (`2026-05-01 07:50`), and amounts with a no-break space before € or %. With an ordinary space, `20 %` is a number.
8. **A column of notes can freeze a large slate for seconds at each step.** Take 10,000 rows, where row n has Tide n mod 41 and Wind n mod 37. Notes is "rained off" in every eighth row, and otherwise "Outing n". Found is yes if it wasn't rained off and n² mod 101 is under 50. With a smallest piece of 20 and 64 fragments, opening Layers took 8 seconds, and so did a reload. With 59 columns of numbers, they took 0.1 and 2.

## 2027-01-09, a second review, at 1ba7799

I drove the built page in Chromium, and looked where the first review didn't. Its two bugs are still open. These held:

- On 60 tables of up to 10,000 rows and 60 names, an exact search agreed with the first crack, or that there was none, even with a smallest piece of nearly half the slab. So did a separate model of the verdict.
- In 2,400 random steps (Setup, Piece, Undo, Redo, new rows and other tables), the canvas's words, Layers and Setup matched a fresh page on the same saved work at all 400 checks. Nothing panicked.
- Touch (swipe, pinch, drag and a double tap), dark mode, taps on captions, sorting and searching in Show the rows, odd smallest pieces, a paste that also carries a picture, blocked storage, and coming back to a cached or frozen tab after another had added rows.

**The log** is the same as above.

### Bugs

**1. After a save fails, Undo destroys rows that another tab has saved since.**

- Input: paste the log, and press Crack all mixed. Drop on the canvas a file that's too large to save. Mine was 6.4 MB: the log, and then `Cove,xxx…,n,yes` with 700 x's, for n from 41 to 8,999. The page says that it can't save. Open a second tab, which shows the log, and add `Cove,sun,41,yes` to `Cove,sun,50,yes` under Your own table. They're saved, and outlast a reload. Go back to the first tab, and press Undo to take back the large file.
- Right answer: the ten rows are kept, so the rich layer has 22 of 22, or the page asks first. That's the layer if the large file is left out of these steps. README.md says that your work is saved, and the warning only said that a reload would lose the first tab's.
- What it did: it saved the 40 rows over the 50, with nothing said, and the layer went back to 15 of 15. The second tab lost the rows too, and its Undo was disabled. Redo in the first tab only brought back the large file.

**2. One byte in a held-back row of a file changes how every other row is read, and so where the slate breaks.**

- Input: a UTF-8 file with the headings `Place,Weather,Fee,Found`, and the log's rows with £ before each number. Make row 3 `Café,sun,£3,no`, with its é as the one byte E9, as when a row comes from a Windows-1252 export. Choose or drop the file, and press Crack all mixed.
- Right answer: "Fee: over £20", 15 of 15, and "Fee: up to £20", 0 of 15, as the page gives when that é is in UTF-8. Row 3 is held back, and SPEC.md says that such rows never influence where the slate breaks. Refusing the file with a reason would also do.
- What it did: it took the file with no warning, and every fee became `Â£1`, `Â£2` and so on. Setup called Fee "30 names, one at a time", and the page said "This slab won't crack as it's set up."
- The same happens if the file is all UTF-8, but is cut short in the middle of the £ in row 40, which is also held back. With typeset minuses (−3 to 36) for the fees, row 3's byte turned the slab's two negative numbers into blanks.

### For the owner to decide

1. **Repeated rows can make pure chance "hold".** I cracked 30 random tables of 100 coin tosses as far as Crack all mixed goes. One got "The pattern holds". With each table's rows pasted twice, and the tick off as it starts, 15 did, and 3 more held "but weaker". The verdict speaks of "rows that the slate never saw", though most have a copy in the slab. Only Setup mentions repeats.
2. **Common ways to write yes and no get the wrong suggestion.** With `T` and `F`, `1.0` and `0.0`, `positive` and `negative`, or `oui` and `non`, the second is the success, so the failures are gold. With `+` and `-`, or `x` and an empty cell, the column can't be the outcome, and a column of 0 to 4 was taken in its place. The legend shows the choice.
3. **More quotes that get a whole table refused,** even in a held-back row, than README.md lists. One is a space before a quoted cell, as in `Cove, "sun",3,no`, where the message says to put the cell in quotes. Another is a cell such as `"Big" cove` among tabs.
4. **Capitals matter in some languages.** `İzmir` and `izmir` are two names, and so are `Straße` and `STRASSE`. Rows that differ only in that way aren't repeats. An é written as one character or as two also makes two names.
5. **Forecast can't be given a name that the slab lacks,** even one that a held-back row has. The nearest choice is "(blank)", which needn't take the side that says "not".
6. **The first review's freeze (its item 8) also comes from dates with times.** I took 10,000 rows of 10 such columns, with three cells in ten blank, a smallest piece of 20 and 64 fragments. Opening Layers took 13 seconds, and a reload 19. With the dates alone, they took 0.1 and 2.
7. **Pointing at a fleck can read its neighbor's row** where two overlap. In Lucky socks, with a smallest piece of 2 and 62 fragments, the middle of one gold fleck gives row 215, a failure. The ring does go round the neighbor.
