// Sixty names have too many groups to try. But of the groups with the same number of rows, the
// cleanest has either the most successes or the most failures, and this finds those.
import ./counting { Passing, count_each, raising_the_limit, tally_below, tally_passing }
import ./question { Code, Row, Test, most_grouped }
import ./tally { Tally }

// `names` has a bit for each name.
data Group { names: u64, tally: Tally }

// The groups that could be the cleanest, from the fewest names up.
pub fn extreme_groups(rows: [Row], topic_index: Int, count: Size) -> List<Passing> {
  proved require count <= most_grouped
  claim every found in result { is_counted(found, rows, topic_index, count) }
  claim every names: u64 {
    if names < 1 << count {
      surround(result, tally_passing(rows, topic_index, :among(names)))
    }
  }

  var groups = fullest_groups(rows, true, topic_index, count)
  groups.append(fullest_groups(rows, false, topic_index, count))
  groups.sort_by(group => group.test.name_count())
  groups
}

spec fn is_counted(found: Passing, rows: [Row], topic_index: Int, count: Size) -> Bool {
  found.test is :among(names)
    and names < 1 << count
    and found.tally == tally_passing(rows, topic_index, found.test)
}

// Whether two of the tests pass this many rows, one with as many successes or more, and one with as
// many failures or more.
pub spec fn surround(tests: [Passing], tally: Tally) -> Bool {
  (any found in tests { found.tally.outdoes(tally, true) })
    and any found in tests { found.tally.outdoes(tally, false) }
}

// For each number of rows that a group can have, one with the most of this outcome.
fn fullest_groups(rows: [Row], outcome: Bool, topic_index: Int, count: Size) -> List<Passing> {
  proved require count <= most_grouped
  claim every found in result { is_counted(found, rows, topic_index, count) }
  claim every names: u64 {
    if names < 1 << count {
      any found in result {
        found.tally.outdoes(tally_passing(rows, topic_index, :among(names)), outcome)
      }
    }
  }

  successes = count_each(rows, true, topic_index, count)
  failures = count_each(rows, false, topic_index, count)

  // A group's position is its number of rows.
  var groups: List<Group?> = [Group { names: 0, tally: Tally {} }]
  for code in 0..count {
    invariant are_true(groups, rows, topic_index, code)
    invariant every names: u64 {
      has_rival(groups, tally_below(rows, topic_index, :among(names), code), outcome)
    }

    tally = Tally { successes: successes[code], failures: failures[code] }
    grown = with_name(groups, code, tally, outcome)
    proof stay_true(groups, grown, rows, topic_index, code, tally, outcome)
    prove every names: u64 {
      has_rival(grown, tally_below(rows, topic_index, :among(names), code + 1), outcome)
    } by {
      raising_the_limit(rows, true, topic_index, :among(names), code)
      raising_the_limit(rows, false, topic_index, :among(names), code)
      spec before = tally_below(rows, topic_index, :among(names), code)
      prove has_rival(groups, before, outcome)
      stay_ahead(
        groups,
        grown,
        code,
        tally,
        outcome,
        before,
        tally_below(rows, topic_index, :among(names), code + 1),
      )
    }

    groups = grown
  }

  prove every names: u64 {
    if names < 1 << count {
      tally_below(rows, topic_index, :among(names), count)
        == tally_passing(rows, topic_index, :among(names))
    }
  }

  groups.filter_map(group => group.map(it => Passing { test: :among(it.names), tally: it.tally }))
}

// Whether each group has only names below the limit, and the tally of the rows with those names.
spec fn are_true(groups: [Group?], rows: [Row], topic_index: Int, limit: Size) -> Bool {
  every size, slot in groups {
    if slot is some(Group { names, tally }) {
      names < 1 << limit
        and tally.total() == size
        and tally == tally_passing(rows, topic_index, :among(names))
    }
  }
}

spec fn has_rival(groups: [Group?], tally: Tally, outcome: Bool) -> Bool {
  size = tally.successes + tally.failures
  size < groups.size and groups[size] is some(group) and group.tally.outdoes(tally, outcome)
}

// The fullest groups once one more name may join them. `tally` is that of the name's rows.
fn with_name(groups: [Group?], code: Size, tally: Tally, outcome: Bool) -> List<Group?> {
  proved require code < most_grouped
  claim is_grown(groups, result, code, tally, outcome)

  List.filled_by(groups.size + tally.total(), size => {
    without = groups.get(size) else none
    rest = (groups.get(size - tally.total()) else none) else return without
    joined = rest.tally.plus(tally)

    // The name only joins where it does better, so one with no rows is left out.
    if without is some(group) and group.tally.count_of(outcome) >= joined.count_of(outcome) {
      return without
    }

    Group { names: rest.names | (u64(1) << code), tally: joined }
  })
}

spec fn is_grown(
  groups: [Group?],
  grown: [Group?],
  code: Size,
  tally: Tally,
  outcome: Bool,
) -> Bool {
  added = tally.successes + tally.failures
  grown.size == groups.size + added and every size, slot in grown {
    is_fuller(
      slot,
      groups.get(size) else none,
      groups.get(size - added) else none,
      code,
      tally,
      outcome,
    )
  }
}

// Whether it's the fuller of one group without the name, and the rest of another that has it.
spec fn is_fuller(
  slot: Group?,
  without: Group?,
  rest: Group?,
  code: Size,
  tally: Tally,
  outcome: Bool,
) -> Bool {
  chosen = slot else return without is none and rest is none
  others = rest else return slot == without
  most = chosen.tally.count_of(outcome)
  (slot == without
      or (code < most_grouped
        and chosen.names == others.names | (u64(1) << code)
        and chosen.tally.is_sum_of(others.tally, tally)))
    and most >= others.tally.count_of(outcome) + tally.count_of(outcome)
    and if without is some(group) { most >= group.tally.count_of(outcome) }
}

proof fn stay_true(
  groups: [Group?],
  grown: [Group?],
  rows: [Row],
  topic_index: Int,
  code: Size,
  tally: Tally,
  outcome: Bool,
) {
  require rows.size <= Size.max_items(), code < most_grouped
  require is_grown(groups, grown, code, tally, outcome), are_true(groups, rows, topic_index, code)
  require tally == tally_passing(rows, topic_index, :exactly(code))
  claim are_true(grown, rows, topic_index, code + 1)

  prove every size, slot in grown {
    if slot is some(Group { names, tally: own }) {
      names < 1 << (code + 1)
        and own.total() == size
        and own == tally_passing(rows, topic_index, :among(names))
    }
  } by {
    if groups.get(size - tally.total()) is some(some(rest)) {
      adding_a_name(rows, topic_index, rest.names, code)
    }
  }
}

proof fn adding_a_name(rows: [Row], topic_index: Int, names: u64, code: Size) {
  require rows.size <= Size.max_items(), code < most_grouped, names < 1 << code

  spec more = names | (u64(1) << code)
  claim more < 1 << (code + 1)
  claim tally_passing(rows, topic_index, :among(more)).is_sum_of(
    tally_passing(rows, topic_index, :among(names)),
    tally_passing(rows, topic_index, :exactly(code)),
  )

  prove not Test.among(names).passes(code)
  prove every other: Code {
    Test.among(more).passes(other) == (other == code or Test.among(names).passes(other))
  }
}

// A group that may or may not take the new name still has a rival.
proof fn stay_ahead(
  groups: [Group?],
  grown: [Group?],
  code: Size,
  tally: Tally,
  outcome: Bool,
  before: Tally,
  after: Tally,
) {
  require is_grown(groups, grown, code, tally, outcome), has_rival(groups, before, outcome)
  require every size, slot in groups {
    if slot is some(group) { group.tally.total() == size }
  }

  require after == before or after.is_sum_of(before, tally)
  claim has_rival(grown, after, outcome)
}
