// The choices that turn a table into a slab, as they're saved, and what they make of one row.
import json { Json }
import ./cell { meaning }
import ./draw { Draw, Spacing }
import ./reading { Reading }
import ./search { Smallest }
import ./topic { Topic }

// `outcome` is a column, and `success` is the value in it that counts as one. `readings` has the
// columns that aren't read automatically. Until a tick is changed, `ignored_months` is none, and
// each month is ticked just if its date is. That's how work from before there were months opens.
pub data Setup {
  outcome: Size,
  success: Text,
  smallest: Smallest,
  ignored: List<Int> = [],
  ignored_months: List<Int>? = none,
  asked_weekdays: List<Int> = [],
  spacing: Spacing = 4,
  seed: u32 = 1,
  readings: Map<Int, Reading> = Map(),
  counts_repeats_once: Bool = false,
}

pub Setup is Json

pub fn Setup.is_ticked(self, topic: Topic) -> Bool {
  match topic.part {
    :whole => not @ignored.has(topic.column)
    :month => not (@ignored_months else @ignored).has(topic.column)
    :weekday => @asked_weekdays.has(topic.column)
  }
}

pub fn Setup.ticking(self, topic: Topic, is_ticked: Bool) -> Setup {
  // Only that tick changes, so a date can go and leave its month.
  claim every other: Topic {
    result.is_ticked(other) == if other == topic { is_ticked } else { @is_ticked(other) }
  }

  claim result == Setup {
    ..self,
    ignored: result.ignored,
    ignored_months: result.ignored_months,
    asked_weekdays: result.asked_weekdays,
  }

  var ignored = @ignored
  var ignored_months = @ignored_months else @ignored
  var asked_weekdays = @asked_weekdays
  match topic.part {
    :whole => set_listed(edit ignored, topic.column, not is_ticked)
    :month => set_listed(edit ignored_months, topic.column, not is_ticked)
    :weekday => set_listed(edit asked_weekdays, topic.column, is_ticked)
  }

  Setup { ..self, ignored, ignored_months, asked_weekdays }
}

fn set_listed(edit columns: List<Int>, column: Int, is_listed: Bool) {
  columns.retain(other => other != column)
  if is_listed { columns.push(column) }
}

// A column that has become the outcome keeps its choice for later, but it has no effect.
pub fn Setup.reading_of(self, column: Int) -> Reading {
  if column == @outcome { :automatic } else { @readings.get(column) else :automatic }
}

pub fn Setup.reading_as(self, column: Int, reading: Reading) -> Setup {
  claim result == Setup { ..self, readings: result.readings }
  claim every other: Int {
    result.reading_of(other)
      == if other == column and column != @outcome { reading } else { @reading_of(other) }
  }

  var readings = @readings
  if reading == :automatic { _ = readings.swap_remove(column) } else { readings[column] = reading }
  Setup { ..self, readings }
}

// The part of a setup that says what to look for.
pub data Goal { outcome: Size, success: Text }
pub Goal is Json

pub fn Setup.goal(self) -> Goal { Goal { outcome: @outcome, success: @success } }

pub fn Setup.draw(self) -> Draw { Draw { spacing: @spacing, seed: @seed } }

pub fn Setup.holds_back(self, index: Size) -> Bool { @draw().holds_back(index) }

pub fn Setup.outcome_of(self, cells: [Text]) -> Bool? {
  try meaning(try cells.get(@outcome)) == @success
}

// A row with no outcome has nothing to teach, so it waits with the held-back ones.
pub fn Setup.puts_in_slab(self, index: Size, cells: [Text]) -> Bool {
  not @holds_back(index) and @outcome_of(cells) is not none
}
