// Rows, and the yes-or-no questions that can be asked about them.

// An answer is kept as its position among the values of its column.
pub type Code = Size

// `index` is the row's position in the table. A blank answer or outcome is none.
pub data Row { index: Int, answers: List<Code?>, outcome: Bool? }

pub fn Row.answer(self, column: Int) -> Code? { try @answers.get(column) }

// A column with up to this many names can be asked about any group of them.
pub const most_grouped = 12

// A group has a bit for each name.
pub type Test = answered | at_most(Code) | exactly(Code) | among(group: u16)

pub fn Test.passes(self, code: Code) -> Bool {
  match self {
    :answered => true
    :at_most(limit) => code <= limit
    :exactly(wanted) => code == wanted
    :among(group) => code < most_grouped and (group >> code) & 1 == 1
  }
}

pub data Question { column: Int, test: Test, blanks_say_yes: Bool }

pub fn Question.says_yes(self, row: Row) -> Bool {
  claim if row.answer(@column) is none { result == @blanks_say_yes }

  code = row.answer(@column) else return @blanks_say_yes
  @test.passes(code)
}

test "a blank follows its side, whatever the test is" (test: Test, blanks_say_yes: Bool) {
  row = Row { index: 0, answers: [3, none], outcome: true }
  expect Question { column: 1, test, blanks_say_yes }.says_yes(row) == blanks_say_yes
}

test "each test passes the codes that it names" {
  codes: List<Code> = [0, 1, 2, 3, 40]
  expect codes.filter(code => Test.at_most(1).passes(code)) == [0, 1]
  expect codes.filter(code => Test.exactly(40).passes(code)) == [40]
  expect codes.filter(code => Test.among(0b1010).passes(code)) == [1, 3]
  expect codes.all(code => Test.answered.passes(code))
}
