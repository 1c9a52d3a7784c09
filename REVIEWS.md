# Reviews

## 2027-01-09, at 954caa6

I drove the built page in Chromium. On 138 random tables, with blanks, units, dates, times and repeats, a separate model followed each row by the words in Layers, and searched every question for each of 605 cracks. It agreed on every count and found no cleaner crack, and a reload changed no layer. I also tried odd cells and quotes, files in several encodings, the limits, 64 fragments, a table too large to save, two tabs, Forecast, and 2,500 random taps and clicks. Nothing panicked.

Below, **the log** has the headings `Place,Weather,Tide,Found` and 40 rows. Row n is `Cove,sun,n,no` up to 20, and `Cove,sun,n,yes` after that. Its slab has 30 rows and its sieve 10. One crack gives "Tide: over 20", 15 of 15, and "Tide: up to 20", 0 of 15.

### Bugs

**1. Ditto marks in two different columns swallow the rows between them, with no warning.**

- Input: the log, with `",sun,3,no` as row 3 and `Cove,",24,yes` as row 24. Paste it or choose it as a file, and press Crack all mixed.
- Right answer: all 40 rows and the log's own layers, as the page gives when both marks are under Place. SPEC.md says that every row lies in a fragment. README.md says that quotes are strays when two of the lines have a cell for every heading, and here all 22 do. Rows 3 and 24 are also both held back, so SPEC.md forbids them to move a crack.
- What it did: it took the table as 19 rows, 14 in the slab and 5 in the sieve. The layers were "Tide: over 2 (or blank)", 12 of 12, and "Tide: up to 2", 0 of 2. The text under Your own table isn't harmed.
- The same 21 rows go if the cells are separated by tabs, or if the second mark is an inch sign in a later column, as in `Cove,shale,24",yes`. With the marks the other way round (Weather in row 3, Place in row 24), the table is refused with "Row 3 has more cells than there are headings", which isn't so.

**2. Undo doesn't take back every change since the page was opened, so a replaced table can be gone for good.**

- Input: paste the log and reload. Paste another table over it. Then either (a) open the page in a second tab and press Crack all mixed there, or (b) press Draw again 200 times. Now press Undo in the first tab until it stops.
- Right answer: the log is back. README.md says "Undo takes back any change since the page was opened", and names no exception.
- What it did: in (a), Undo was disabled. In (b), it stopped after 200 steps. Both left the second table, with no way back to the log and nothing said.

### For the owner to decide

Each of these was seen, and could hurt a user, but follows README.md or could be meant.

1. **Other quotes that lose or invent rows without a warning.**
   - With a space after each comma, ditto marks under Place in rows 3 and 24 leave 19 rows of the 40. So they do if the table ends with a Notes column, and only row 24 has a cell there.
   - Two marks side by side, as in `",",4,no`, are read as one cell. The rest of the row moves left, and it's counted as having no outcome.
   - Under `Tide,Notes,Found`, a real note of two lines, `"ammonite,belemnite⏎shell,tooth"`, makes two rows. If that row is held back, it still adds a failure to the slab, and moves every later row in the draw.
2. **Amounts that are put in the wrong order without a warning.** The only sign is the range in Setup.
   - Heights of 100, 200 … 4,000, pasted from a spreadsheet, succeed over 500. Mistype the one cell 2,000 as `2,00`, and the whole column is read with decimal commas. Setup says "1,100 to 900", and the heights under 1,000 lie in "Height: over 3,900". The same heights written as 1.100 do that with no typo.
   - Race times of `40:30` to `59:30` count as later than `1:00:30`.
   - In a column of `850` and `1.9k`, 850 is the larger.
3. **Any unknown outcome is a failure.** `yes!` and `yse` in two rows turn 15 of 15 into 13 of 15. Pasting two exports together with both lines of headings adds a failed outing, whose Found is "Found".
4. **Two ways to lose the only copy of a table, with no question asked.** Paste over it and reload. Or undo back past pasting it, and then crack a sample, which ends Redo.
5. **Count repeated rows once can nearly empty the sieve.** With the log's rows pasted twice, it leaves 37 rows in the slab and 3 held back, and "The pattern holds" becomes "Too few rows to tell".
6. **Changing a capital in a heading starts the table afresh.** Setup's choices go too, including that tick, and nothing says so.
7. **Columns that are taken for names, one at a time,** so that a clean limit is never found: a date with a time (`2026-05-01 07:50`), and amounts with a no-break space before € or %. With an ordinary space, `20 %` is a number.
8. **A column of notes can freeze a large slate for seconds at each step.** Take 10,000 rows, where row n has Tide n mod 41 and Wind n mod 37. Notes is "rained off" in every eighth row, and otherwise "Outing n". Found is yes if it wasn't rained off and n² mod 101 is under 50. With a smallest piece of 20 and 64 fragments, opening Layers took 8 seconds, and so did a reload. With 59 columns of numbers, they took 0.1 and 2.
