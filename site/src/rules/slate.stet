// The slab, and the pieces that it has been cracked into.
import json { Json }
import ./question { Question, Row, Values }
import ./search {
  Cut, Smallest, best_cut, best_cut_in, is_best, is_best_on_its_topic, is_fair, ranked_cuts,
  split_by,
}
import ./tally { Tally }
import ./topic { Part, Topic }

// A piece's place spells the way to it from the slab, with L for left and R for right.
pub type Place = Text

// A blow to a piece, by a part of one of the table's columns. Without a column, the slate chooses
// the question.
pub data Strike { place: Place, column: Int? = none, part: Part = :whole }
pub Strike is Json

pub fn Strike.new(place: Str, topic: Topic?) -> Strike {
  claim result.place == place and result.topic() == topic

  Topic { column, part } = topic else return Strike { place }
  Strike { place, column, part }
}

pub fn Strike.topic(self) -> Topic? {
  claim if result is some(topic) {
    topic.column == @column and topic.part == @part
  } else {
    @column is none
  }

  Topic { column: try @column, part: @part }
}

// Rows that say yes go left. `left` is that piece's position, and the right one comes next.
pub data Crack { question: Question, is_automatic: Bool, left: Size }

pub data Turn { question: Question, says_yes: Bool }

pub fn Turn.takes_blanks(self) -> Bool { @question.blanks_say_yes == @says_yes }

pub data Piece { key place: Place, route: List<Turn>, crack: Crack? = none }

// A fragment is a piece that hasn't been cracked.
pub fn Piece.is_fragment(self) -> Bool { @crack is none }

pub fn Piece.holds(self, row: Row) -> Bool { follows(row, @route) }

fn follows(row: Row, route: [Turn]) -> Bool {
  route.all(turn => turn.question.says_yes(row) == turn.says_yes)
}

pub fn Piece.tally(self, rows: [Row]) -> Tally {
  Tally {
    successes: rows.count(row => row.outcome == true and @holds(row)),
    failures: rows.count(row => row.outcome == false and @holds(row)),
  }
}

fn rows_along(route: [Turn], rows: [Row]) -> List<Row> { rows.filter(row => follows(row, route)) }

// A slate is only ever given the rows that may shape it. `values` says what each of the `topics`
// holds. A question has its topic's index, but those shift as months and weekdays come and go, so a
// strike has the topic itself.
pub type Slate {
  pub readonly rows: List<Row>,
  pub readonly values: List<Values>,
  pub readonly topics: List<Topic>,
  pub readonly smallest: Smallest,
  pub readonly pieces: List<Piece>,
}
  claim @topics.size == @values.size and are_distinct(@topics)
  // Every row lies in exactly one fragment, even a row that the slate has never seen.
  claim every row: Row {
    @pieces.count(piece => piece.is_fragment() and piece.holds(row)) == 1
  }
  // Every crack leaves both pieces large enough, and an automatic one asks the best such question.
  // Any other asks the best one on the topic that was chosen.
  claim every piece in @pieces { is_well_cracked(piece, @rows, @values, @smallest) }
  // A crack leads to the two pieces that answer its question, with yes on the left.
  claim every piece in @pieces { leads_on(piece, @pieces) }
  // No two pieces share a place, and there's none below a fragment.
  claim every i, piece in @pieces {
    every j, other in @pieces { i == j or is_apart(other, piece) }
  }

pub spec fn are_distinct(topics: [Topic]) -> Bool {
  every later in 0..topics.size {
    every earlier in 0..later { topics[earlier] != topics[later] }
  }
}

spec fn is_well_cracked(piece: Piece, rows: [Row], values: [Values], smallest: Smallest) -> Bool {
  crack = piece.crack else return true
  inside = rows_along(piece.route, rows)
  is_best_on_its_topic(crack.question, inside, values, smallest)
    and if crack.is_automatic { is_best(crack.question, inside, values, smallest) }
}

spec fn leads_on(piece: Piece, pieces: [Piece]) -> Bool {
  Crack { question, left, .. } = piece.crack else return true
  left + 1 < pieces.size
    and pieces[left].route == piece.route + [Turn { question, says_yes: true }]
    and pieces[left + 1].route == piece.route + [Turn { question, says_yes: false }]
    and pieces[left].place.bytes == piece.place.bytes + ['L']
    and pieces[left + 1].place.bytes == piece.place.bytes + ['R']
}

spec fn is_apart(other: Piece, piece: Piece) -> Bool {
  other.place != piece.place and if piece.is_fragment() { not other.place.starts_with(piece.place) }
}

pub fn Slate.new(
  take rows: List<Row>,
  take values: List<Values>,
  take topics: List<Topic>,
  smallest: Smallest,
) -> Slate {
  proved require topics.size == values.size and are_distinct(topics)
  claim result.topics == old topics
  claim result.rows == old rows and result.values == old values and result.smallest == smallest
  claim result.pieces == [Piece { place: "", route: [] }]

  Slate { rows, values, topics, smallest, pieces: [Piece { place: "", route: [] }] }
}

pub fn Slate.find(self, place: Str) -> Int? { @pieces.find_where(piece => piece.place == place) }

pub fn Slate.fragment_count(self) -> Int { @pieces.count(piece => piece.is_fragment()) }

pub fn Slate.rows_in(self, piece: Piece) -> List<Row> { rows_along(piece.route, @rows) }

// The position of the fragment that a row comes to rest in.
pub fn Slate.landing(self, row: Row) -> Int {
  claim 0 <= result < @pieces.size and @pieces[result].is_fragment() and @pieces[result].holds(row)
  claim never panics

  @pieces.find_where(piece => piece.is_fragment() and piece.holds(row))
    else panic("every row lies in a fragment")
}

// With more than this, the display is too fine to read or to tap.
pub const most_fragments = 64

pub type Refusal = no_such_piece | already_cracked | pure | too_small | crowded

// Whether a piece is pure, or no question leaves both sides large enough. If a topic has been
// chosen, only the questions about that one count.
spec fn resists(
  piece: Piece,
  topic: Topic?,
  rows: [Row],
  values: [Values],
  topics: [Topic],
  smallest: Smallest,
) -> Bool {
  opaque
  inside = rows_along(piece.route, rows)
  inside.all(row => row.outcome != true)
    or inside.all(row => row.outcome != false)
    or every question: Question {
      if topic is none or topic == topics.get(question.topic_index) {
        not is_fair(question, inside, values, smallest)
      }
    }
}

// Whether the piece has the crack that a strike asks for. One that names no column asks for an
// automatic crack.
spec fn is_cracked_by(piece: Piece, strike: Strike, topics: [Topic]) -> Bool {
  crack = piece.crack else return false
  piece.place == strike.place and match strike.topic() {
    none => crack.is_automatic
    some(topic) => not crack.is_automatic and topics.get(crack.question.topic_index) == topic
  }
}

// Whether a piece is still there, with any crack that it had.
spec fn outlasts(piece: Piece, later: Piece) -> Bool {
  later.place == piece.place
    and later.route == piece.route
    and (piece.is_fragment() or later.crack == piece.crack)
}

spec fn is_side_of(piece: Piece, place: Str) -> Bool {
  piece.place.bytes == place.bytes + ['L'] or piece.place.bytes == place.bytes + ['R']
}

// The cut that a strike on this piece would make.
pub fn Slate.cut_for(self, piece: Piece, topic: Topic?) -> Cut {
  spec inside = rows_along(piece.route, @rows)
  claim if succeeds {
    is_best_on_its_topic(result.question, inside, @values, @smallest)
  }

  claim if succeeds and topic is some(chosen) { @topics.get(result.question.topic_index) == chosen }
  claim if succeeds and topic is none { is_best(result.question, inside, @values, @smallest) }
  claim fails == resists(piece, topic, @rows, @values, @topics, @smallest)

  rows = @rows_in(piece)
  if Tally.of(rows).is_pure() { fail Refusal.pure }
  cut = match topic {
    none => best_cut(rows, @values, @smallest)
    some(chosen) if @topics.find(chosen) is some(at) => best_cut_in(at, rows, @values, @smallest)
    else => none
  }

  prove if cut is some(found) {
    is_fair(found.question, inside, @values, @smallest)
      and (topic is none or topic == @topics.get(found.question.topic_index))
  }

  cut else fail Refusal.too_small
}

pub fn Slate.strike(edit self, strike: Strike) {
  claim if fails { identical(self, old self) } else { @pieces.size == (old @pieces).size + 2 }

  // It cracks the fragment that was struck, as it was asked to, and leaves the other pieces alone.
  claim if succeeds {
    any piece in old @pieces { piece.place == strike.place }
  }

  claim if succeeds {
    every at, piece in old @pieces {
      outlasts(piece, @pieces[at])
        and if piece.place == strike.place {
          piece.is_fragment() and is_cracked_by(@pieces[at], strike, @topics)
        } else {
          @pieces[at] == piece
        }
    }
  }

  claim every at in (old @pieces).size..@pieces.size {
    @pieces[at].is_fragment() and is_side_of(@pieces[at], strike.place)
  }

  // A fragment is only left whole if it resists, or there's no room for another.
  claim every piece in @pieces {
    if fails and piece.place == strike.place and piece.is_fragment() {
      resists(piece, strike.topic(), @rows, @values, @topics, @smallest)
        or @fragment_count() >= most_fragments
    }
  }

  claim if succeeds {
    @fragment_count() == old @fragment_count() + 1 and @fragment_count() <= most_fragments
  }

  claim @rows == old @rows and @values == old @values and @smallest == old @smallest
  claim @topics == old @topics

  at = @find(strike.place) else fail Refusal.no_such_piece
  piece = copy @pieces[at]
  if not piece.is_fragment() { fail Refusal.already_cracked }
  if @fragment_count() >= most_fragments { fail Refusal.crowded }
  question = @cut_for(piece, strike.topic()).question

  left = piece.side(question, true)
  right = piece.side(question, false)
  @pieces[at].crack = Crack { question, is_automatic: strike.column is none, left: @pieces.size }
  @pieces.push(left)
  @pieces.push(right)
}

pub fn Piece.side(self, question: Question, says_yes: Bool) -> Piece {
  claim result.is_fragment() and result.route == @route + [Turn { question, says_yes }]
  claim every row: Row {
    result.holds(row) == (@holds(row) and question.says_yes(row) == says_yes)
  }

  var route = @route
  route.push(Turn { question, says_yes })
  Piece { place: @place + if says_yes { "L" } else { "R" }, route }
}

// A strike that's refused is skipped, as happens once the rows or the settings have changed.
pub fn Slate.after(take self, strikes: [Strike]) -> Slate {
  claim result.rows == @rows and result.values == @values and result.smallest == @smallest
  claim result.topics == @topics

  // It keeps the pieces and the cracks that it had, and each new crack is one that was struck.
  claim grew_from(@pieces, result.pieces, strikes, @topics)

  // Each piece that was struck has cracked, unless it resists, there's no room, or it only broke
  // off at a later strike.
  claim every i in 0..strikes.size {
    every piece in result.pieces { is_answered(i, strikes, piece, result) }
  }

  var slate = self
  for strike in strikes {
    _ = slate.strike(strike) catch _ { continue }
  }

  slate
}

spec fn grew_from(before: [Piece], after: [Piece], strikes: [Strike], topics: [Topic]) -> Bool {
  before.size <= after.size
    and (every at, piece in before { outlasts(piece, after[at]) })
    and every piece in after {
      piece.is_fragment()
        or before.has(piece)
        or any strike in strikes { is_cracked_by(piece, strike, topics) }
    }
}

// The limit on fragments is README.md's, and isn't taken from the code that this judges.
spec fn is_answered(i: Int, strikes: [Strike], piece: Piece, slate: Slate) -> Bool {
  strike = strikes.get(i) else return true
  if piece.place == strike.place and piece.is_fragment() {
    resists(piece, strike.topic(), slate.rows, slate.values, slate.topics, slate.smallest)
      or slate.pieces.count(other => other.crack is none) >= 64
      or any later in i + 1..strikes.size { is_side_of(piece, strikes[later].place) }
  }
}

// The strikes that would make this slate again.
pub fn Slate.strikes(self) -> List<Strike> {
  claim every strike in result {
    any piece in @pieces { is_cracked_by(piece, strike, @topics) }
  }

  claim every piece in @pieces {
    piece.is_fragment() or any strike in result { is_cracked_by(piece, strike, @topics) }
  }

  @pieces.filter_map(piece => {
    crack = try piece.crack
    Strike(piece.place, if crack.is_automatic { none } else { @topics[crack.question.topic_index] })
  })
}

// The fragments that aren't nearly pure, and that a tap would crack.
pub fn Slate.mixed_places(self) -> List<Place> {
  if @fragment_count() >= most_fragments { return [] }
  @pieces.filter_map(piece => {
    if not piece.is_fragment() or piece.tally(@rows).is_nearly_pure(Tally.of(@rows)) { return none }
    _ = @cut_for(piece, none) catch _ { return none }
    piece.place
  })
}

// The table's columns that some crack asks about, in the order that they were first asked.
pub fn Slate.asked_columns(self) -> List<Int> {
  var asked = List<Int>()
  for piece in @pieces {
    crack = piece.crack else continue
    column = @topics[crack.question.topic_index].column
    if not asked.has(column) { asked.push(column) }
  }

  asked
}

pub fn Slate.richest_first(self) -> List<Piece> {
  // The layers are the fragments, so every row lies in exactly one of them too.
  claim every piece in result { @pieces.has(piece) and piece.is_fragment() }
  claim every row: Row { result.count(piece => piece.holds(row)) == 1 }

  var fragments =
    @pieces.filter(piece => piece.is_fragment()).map(piece => (piece.tally(@rows).share(), piece))
  fragments.sort_with((a, b) => a.0 > b.0)
  fragments.map(fragment => fragment.1)
}

// Each topic's best cut of a piece. The first is the one that a tap makes.
pub fn Slate.cuts_by_topic(self, piece: Piece) -> List<Cut> {
  spec inside = rows_along(piece.route, @rows)
  claim every cut in result {
    is_best_on_its_topic(cut.question, inside, @values, @smallest)
      and cut.split == split_by(inside, cut.question)
  }

  // Unless the piece is pure, a topic is only left out if it has no fair question.
  claim every question: Question {
    if is_fair(question, inside, @values, @smallest) and not Tally.of(inside).is_pure() {
      any cut in result { cut.question.topic_index == question.topic_index }
    }
  }

  claim if result.first() is some(cut) { is_best(cut.question, inside, @values, @smallest) }

  rows = @rows_in(piece)
  if Tally.of(rows).is_pure() { return [] }
  ranked_cuts(rows, @values, @smallest)
}

// However it was cracked, neither side of a crack has fewer rows than the smallest piece. This
// counts them as the notebook does, and not as the search does.
pub proof fn no_side_is_too_small(slate: Slate, piece: Piece, crack: Crack, side: Size) {
  require slate.pieces.has(piece), piece.crack == crack, crack.left <= side <= crack.left + 1
  claim side < slate.pieces.size and slate.pieces[side].tally(slate.rows).total() >= slate.smallest

  spec split = split_by(rows_along(piece.route, slate.rows), crack.question)
  prove leads_on(piece, slate.pieces)
  prove split.leaves_at_least(slate.smallest)
  prove every row: Row {
    slate.pieces[side].holds(row)
      == (piece.holds(row) and crack.question.says_yes(row) == (side == crack.left))
  }

  prove slate.pieces[side].tally(slate.rows)
    == if side == crack.left { split.yes } else { split.no }
}
