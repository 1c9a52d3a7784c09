// What a question can be about: a column of the table, or the month or the weekday of its dates.
import json { Json }

// A tie goes to the earlier part.
pub type Part = whole | month | weekday
pub Part is Json

pub data Topic { column: Int, part: Part = :whole }
