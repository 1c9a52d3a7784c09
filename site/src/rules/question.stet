// Rows, and the yes-or-no questions that can be asked about them.

// An answer is kept as its position among the values of its topic.
pub type Code = Size

// `index` is the row's position in the table. It has an answer on each of the slab's topics, in
// their order. A blank answer or outcome is none.
pub data Row { index: Int, answers: List<Code?>, outcome: Bool? }

pub fn Row.answer(self, topic_index: Int) -> Code? { try @answers.get(topic_index) }

// A topic with up to this many names can be asked about any group of them.
const few_names = 12

// So can one with up to this many, if it has enough answers. Without those, as in a column of ids,
// the best group would just list the successes.
pub const most_grouped = 60
const answers_a_name = 5

// A group has a bit for each name.
pub type Test = answered | at_most(Code) | exactly(Code) | among(group: u64)

pub fn Test.passes(self, code: Code) -> Bool {
  match self {
    :answered => true
    :at_most(limit) => code <= limit
    :exactly(wanted) => code == wanted
    :among(group) => code < most_grouped and (group >> code) & 1 == 1
  }
}

// How many names its group has, if it has one.
pub fn Test.name_count(self) -> Int {
  if self is :among(group) { group.count_ones() } else { 0 }
}

// Whether the test names only codes below `width`.
pub spec fn Test.fits(self, width: Size) -> Bool {
  match self {
    :answered => true
    :at_most(code) | :exactly(code) => code < width
    :among(group) => width <= most_grouped and group < 1 << width
  }
}

// What a topic holds, and how many different values it has. `answers` is how many of the slab's
// rows aren't blank there. That decides what it can be asked.
pub type Values = ignored | ordered(count: Size) | named(count: Size, answers: Size)

pub fn Values.count(self) -> Size {
  match self {
    :ignored => 0
    :ordered(count) | :named(count, _) => count
  }
}

pub spec fn Values.allows(self, test: Test) -> Bool {
  match (self, test) {
    (:ordered(_) | :named(_, _), :answered) => true
    (:ordered(count), :at_most(code)) => code < count
    (:named(count, answers), :among(group)) => can_group(count, answers) and group < 1 << count
    (:named(count, answers), :exactly(code)) => not can_group(count, answers) and code < count
    else => false
  }
}

// These limits are README.md's, and aren't taken from the code that this judges.
spec fn can_group(count: Size, answers: Size) -> Bool {
  count <= 12 or (count <= 60 and answers >= 5 * count)
}

pub fn Values.is_one_at_a_time(self) -> Bool {
  claim result == (self is :named(count, answers) and not can_group(count, answers))

  self is :named(count, answers)
    and count > few_names
    and (count > most_grouped or answers < answers_a_name * count)
}

// Whether it can be asked about more groups than `tests` could list.
pub fn Values.has_many_groups(self) -> Bool {
  self is :named(count, _) and count > few_names and not @is_one_at_a_time()
}

// The simplest tests come first, since a tie goes to the earlier one.
pub fn Values.tests(self) -> List<Test> {
  claim every test in result { @allows(test) }
  claim every test: Test {
    if @allows(test) {
      result.has(test) or (test is :among(_) and @has_many_groups())
    }
  }

  if self == :ignored { return [] }
  if @has_many_groups() { return [:answered] }
  is_grouped = self is :named(count, _) and count <= few_names
  var tests: List<Test> = [:answered]
  for number in 0..if is_grouped { 1 << @count() } else { @count() } {
    tests.push(@test_numbered(number))
  }

  prove every test: Test {
    if @allows(test) { tests.has(test) }
  } by {
    match test {
      :answered => {}
      :among(group) => prove if @allows(test) { test == @test_numbered(Size(group)) }
      :at_most(code) | :exactly(code) => prove if @allows(test) { test == @test_numbered(code) }
    }
  }

  if is_grouped { tests.sort_by(test => test.name_count()) }

  tests
}

fn Values.test_numbered(self, number: Size) -> Test {
  match self {
    :named(count, _) if count <= few_names => :among(u64(number))
    :named(_, _) => :exactly(number)
    else => :at_most(number)
  }
}

// `topic_index` is a position among the slab's topics, which needn't be a column's in the table.
pub data Question { topic_index: Int, test: Test, blanks_say_yes: Bool }

pub fn Question.says_yes(self, row: Row) -> Bool {
  claim if row.answer(@topic_index) is none { result == @blanks_say_yes }
  claim if row.answer(@topic_index) is some(code) { result == @test.passes(code) }

  code = row.answer(@topic_index) else return @blanks_say_yes
  @test.passes(code)
}

test "a blank follows its side, whatever the test is" (test: Test, blanks_say_yes: Bool) {
  row = Row { index: 0, answers: [3, none], outcome: true }
  expect Question { topic_index: 1, test, blanks_say_yes }.says_yes(row) == blanks_say_yes
}

test "each test passes the codes that it names" {
  codes: List<Code> = [0, 1, 2, 3, 40]
  expect codes.filter(code => Test.at_most(1).passes(code)) == [0, 1]
  expect codes.filter(code => Test.exactly(40).passes(code)) == [40]
  expect codes.filter(code => Test.among(0b1010).passes(code)) == [1, 3]
  expect codes.all(code => Test.answered.passes(code))
}
