// What the page says about a table itself: its columns, its repeats and its quotes.
import ./column { Column }
import ./drawn_copies { DrawnCopies }
import ./quoting { Quotes }
import ./topic { Part }

// What a column holds, such as "5 names" or "0.2 to 4.2".
pub fn contents(column: Column) -> Text {
  if column.kind == :names { return column.labels.size.with_noun("name", "names") }
  if column.labels.is_empty() { return "no numbers" }
  "{column.labels[0]} to {column.labels[column.labels.size - 1]}"
}

// What a column holds, and anything that the page has decided about it.
pub fn description(column: Column, part: Part = :whole) -> Text {
  if part != :whole {
    return column.labels.size.with_noun(part.name, "{part.name}s")
  }

  contents(column) + match column.kind {
    :names if column.values().is_one_at_a_time() => ", one at a time"
    :day_first_dates if column.has_slashes => ", day first"
    :month_first_dates => ", month first"
    else => ""
  }
}

// It's none if all of the slab's answers in the column were read.
pub fn unread_note(column: Column) -> Text? {
  first = try column.unread.first()
  if column.unread.size == 1 { return "1 answer was taken as blank: “{first}”." }
  "{column.unread.size.with_commas()} answers were taken as blank, starting with “{first}”."
}

pub fn repeats_note(extra_copies: Int) -> Text {
  match extra_copies {
    0 => "No row repeats another."
    1 => "1 row repeats another."
    else => "{extra_copies.with_commas()} rows repeat another."
  }
}

// What the verdict adds if some of the rows drawn have a copy in the slab.
pub fn copies_note(copies: DrawnCopies, counts_repeats_once: Bool) -> Text {
  (have, those) = if copies.copied == 1 {
    ("has", "That row wasn't")
  } else {
    ("have", "Those rows weren't")
  }

  advice = if counts_repeats_once {
    "{those} held back. Hold back more rows in Setup, or delete the copies from your table."
  } else {
    "So this verdict may be too kind. Try ticking Count repeated rows once in Setup."
  }

  drawn = copies.drawn.with_noun("row", "rows")
  "{copies.copied.with_commas()} of the {drawn} drawn {have} a copy in the slab. {advice}"
}

// A sentence for each way that a table's quotes may have been misread.
pub fn quote_notes(quotes: Quotes) -> List<Text> {
  [
    (quotes.dittos, "ditto mark was taken as blank", "ditto marks were taken as blank"),
    (quotes.multiline, "cell of several lines was read", "cells of several lines were read"),
  ].filter_map(((numbers, one, several)) => {
    first = try numbers.first()
    row = if first == 0 { "the headings" } else { "row {first}" }
    "{numbers.size.with_noun(one, several)}, {if numbers.size == 1 { "in" } else { "starting in" }} {row}."
  })
}
