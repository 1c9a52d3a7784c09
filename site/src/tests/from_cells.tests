// The proofs are about codes. These go from a table's text to the words that a person reads, and
// check those against its cells.
import random
import ../rules/dig { Dig }
import ../rules/draw { Spacing }
import ../rules/repeats { extra_copies }
import ../rules/setup { Setup }
import ../rules/sheet
import ../rules/slate { Piece, Slate, Strike }
import ../rules/topic { Topic }
import ../rules/wording
import ./helpers/by_hand { dealt, headings, leads, made_up_log, text_of, with_dates, with_repeats }

type Count = Int where 8 <= it <= 120
type Bays = Int where 13 <= it <= 62
type Few = Int where 1 <= it <= 5
type Copies = Int where 0 <= it <= 40
type Asked = Int where 0 <= it <= 3

// The ticks of a date, its month and its weekday.
data Ticks { date: Bool, month: Bool, weekday: Bool }

data Trench {
  seed: u16,
  count: Count,
  spacing: Spacing,
  smallest: Few,
  unticked: Asked?,
  bays: Bays?,
  dates: Ticks?,
  are_tides_names: Bool,
  copies: Copies,
  counts_repeats_once: Bool,
}

// Seven more rows for each bay leave the slab with about five answers a name, give or take.
fn Trench.log(self) -> List<List<Text>> {
  log = made_up_log(@seed, @count + 7 * (@bays else 0), bays: @bays else 16)
  with_repeats(if @dates is none { log } else { with_dates(log, @seed) }, @copies, @seed)
}

fn Trench.dealt(self) -> (List<Int>, List<Int>) {
  setup = @setup()
  dealt(@log(), @counts_repeats_once, index => setup.holds_back(index))
}

fn Trench.setup(self) -> Setup {
  var ignored = List<Int>()
  if @unticked is some(column) { ignored.push(column) }
  setup = Setup {
    outcome: 4,
    success: "yes",
    smallest: @smallest,
    ignored,
    spacing: @spacing,
    seed: @seed,
    counts_repeats_once: @counts_repeats_once,
  }.reading_as(0, if @are_tides_names { :names } else { :automatic })

  ticks = @dates else return setup
  setup
    .ticking(Topic { column: 5 }, ticks.date)
    .ticking(Topic { column: 5, part: :month }, ticks.month)
    .ticking(Topic { column: 5, part: :weekday }, ticks.weekday)
}

// The positions among `headings` that may be asked about.
fn Trench.ticked(self) -> List<Int> {
  var columns = [0, 1, 2, 3].filter(column => column != @unticked)
  ticks = @dates else return columns
  for at, is_ticked in [ticks.date, ticks.month, ticks.weekday] {
    if is_ticked { columns.push(5 + at) }
  }

  columns
}

// Every piece is struck, four times over.
fn Trench.worked(self) -> (Dig, Slate) {
  dig = Dig(sheet.parse(text_of(@log())), @setup())
  var slate = copy dig.slab
  for _ in 0..4 {
    slate = slate.after(slate.pieces.map(piece => Strike { place: piece.place }))
  }

  (dig, slate)
}

fn is_described_by(conditions: [Text], cells: [Text]) -> Bool {
  conditions.all(condition => {
    (heading, said) = condition.cut_text(": ")
    column = headings.find(heading) else panic("a condition names a column")
    leads((said else "").replace("(or blank)", "or blank"), cells[column])
  })
}

test "each row fits the words for its own fragment, and for no other" (trench: Trench) {
  (log, (dig, slate)) = (trench.log(), trench.worked())
  for piece in slate.pieces.filter(it => it.is_fragment()) {
    conditions = wording.conditions(dig, piece)
    for row in slate.rows + dig.held_back {
      expect is_described_by(conditions, log[row.index]) == piece.holds(row)
    }
  }
}

test "the slab, the sieve and the extra copies are those that a person would count" (
  trench: Trench,
) {
  log = trench.log()
  table = sheet.parse(text_of(log))
  dig = Dig(table, trench.setup())
  expect (dig.slab.rows.map(row => row.index), dig.held_back.map(row => row.index))
    == trench.dealt()
  expect extra_copies(table.rows) == log.size - Set.of(log).size
}

// The finds and the rows on one side of a question.
fn side_of(rows: [List<Text>], column: Int, signpost: Str) -> (Int, Int) {
  side = rows.filter(cells => leads(signpost, cells[column]))
  (side.count(cells => cells[4] == "yes"), side.size)
}

// The yes side of each question that README.md lists.
fn sides_for(
  column: Int,
  rows: [List<Text>],
  slab: [List<Text>],
  trench: Trench,
) -> List<(Int, Int)> {
  answers = slab.map(cells => cells[column]).filter(cell => cell != "")
  names = Set.of(answers).keys()
  var sides = Set<(Int, Int)>()
  if headings[column] == "Tide" and not trench.are_tides_names {
    for step in 0..64 {
      sides.add(side_of(rows, column, "up to {F64(step) / 4.0 - 4.5}"))
    }
  } else if headings[column] == "Date" {
    for date in names { sides.add(side_of(rows, column, "up to {date}")) }
  } else if names.size > 60 or (names.size > 12 and answers.size < 5 * names.size) {
    for name in names { sides.add(side_of(rows, column, name)) }
  } else {
    // Each name may join any of the groups so far.
    sides.add((0, 0))
    for name in names {
      (finds, count) = side_of(rows, column, name)
      for group in sides.keys() { sides.add((group.0 + finds, group.1 + count)) }
    }
  }

  sides.add(side_of(rows, column, "anything"))
  blanks = side_of(rows, column, "blank")
  sides.keys() + sides.keys().map(side => (side.0 + blanks.0, side.1 + blanks.1))
}

// Gini impurity as a textbook gives it, weighted by the number of rows.
fn gini(finds: Int, count: Int) -> F64 {
  p = F64(finds) / F64(count)
  F64(count) * (1.0 - p * p - (1.0 - p) * (1.0 - p))
}

// It's none if either side is too small.
fn impurity_left(whole: (Int, Int), yes: (Int, Int), smallest: Int) -> F64? {
  if min(yes.1, whole.1 - yes.1) < smallest { return none }
  gini(yes.0, yes.1) + gini(whole.0 - yes.0, whole.1 - yes.1)
}

fn left_signpost(piece: Piece, dig: Dig) -> Text {
  crack = piece.crack else panic("it's cracked")
  signpost = wording.signpost(dig, piece.side(crack.question, true)) else panic("it has a route")
  signpost.answer.in_full() + if signpost.takes_blanks { " or blank" } else { "" }
}

test "no question about the cells is cleaner than the one on a crack's signpost" (trench: Trench) {
  set_time_limit(240s)
  (log, (dig, slate)) = (trench.log(), trench.worked())
  slab = trench.dealt().0.map(i => log[i])

  // The deepest pieces haven't been struck.
  for piece in slate.pieces.filter(it => it.route.size < 4) {
    conditions = wording.conditions(dig, piece)
    rows = slab.filter(cells => is_described_by(conditions, cells))
    whole = (rows.count(cells => cells[4] == "yes"), rows.size)
    var least = F64.infinity()
    for column in trench.ticked() {
      for side in sides_for(column, rows, slab, trench) {
        least = min(least, impurity_left(whole, side, trench.smallest) else continue)
      }
    }

    if piece.crack?.question.topic_index is some(asked) {
      column = headings.find(dig.codebook.by_topic[asked].name) else panic("a crack names a column")
      left = impurity_left(whole, side_of(rows, column, left_signpost(piece, dig)), trench.smallest)
      expect trench.ticked().has(column) and (left else -1.0).is_near(least, 1e-9)
    } else {
      expect least == F64.infinity() or rows.all(cells => cells[4] == rows[0][4])
    }
  }
}

test "whichever cells of the held-back rows are cleared, the slab is the same" (trench: Trench) {
  var rng = random.new(trench.seed), log = trench.log()
  for index, edit cells in log {
    if not trench.setup().holds_back(index) { continue }
    chance = if rng.chance(0.5) { 1.0 } else { 0.5 }
    for edit cell in cells {
      if rng.chance(chance) { cell = "" }
    }
  }

  // One more row keeps the shortest log from being refused if its last is cleared.
  last = "\n1,ash,b1,wet,yes"
  whole = Dig(sheet.parse(text_of(trench.log()) + last), trench.setup())
  cleared = Dig(sheet.parse(text_of(log) + last), trench.setup())
  expect cleared.codebook.by_topic == whole.codebook.by_topic and cleared.slab == whole.slab
}

test "whichever rows the held-back ones repeat, the slab is the same" (trench: Trench) {
  (table, setup) = (sheet.parse(text_of(trench.log())), trench.setup())
  var rng = random.new(trench.seed), other = copy table
  for index in 0..table.rows.size {
    if not setup.holds_back(index) { continue }
    other.rows[index] = table.rows[rng.below(table.rows.size)].map(cell => cell.upper_ascii())
  }

  (before, after) = (Dig(table, setup), Dig(other, setup))
  expect after.codebook.by_topic == before.codebook.by_topic and after.slab == before.slab
}
