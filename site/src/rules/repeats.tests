import ./sheet

// The two lines follow eight others, which all differ.
fn repeats_in(first: Str, second: Str) -> Int {
  others = List.filled_by(8, i => "other,{i},yes\n").join("")
  extra_copies(sheet.parse("Place,Tide,Found\n{others}{first}\n{second}\nlast,0,no").rows)
}

test "capitals, quotes and the spaces around a cell don't make a row differ" {
  (first, second) = each(
    ("Cove,1,no", "COVE,1,No"),
    ("Île,1,no", "îLE,1,no"),
    ("Cove,1,no", " Cove\t, 1\u{a0},no "),
    ("Cove,1,no", `" Cove ","1",no`),
    ("Cove,n/a,no", "Cove,N/A,no"),
    ("Cove,1,", "Cove,1"),
    (",,", " , , "),
  )
  expect repeats_in(first, second) == 1
}

test "rows that only mean the same aren't repeats" {
  (first, second) = each(
    ("Cove,2,no", "Cove,2.0,no"),
    ("Cove,2 m,no", "Cove,2m,no"),
    ("Cove,-2,no", "Cove,−2,no"),
    ("Cove,,no", "Cove,?,no"),
    ("Cove,NA,no", "Cove,N/A,no"),
    ("Cove,1,yes", "Cove,1,y"),
    ("Gull Cove,1,no", "Gull  Cove,1,no"),
  )
  expect repeats_in(first, second) == 0
}

test "every cell is compared, each with its own column's" {
  (first, second) = each(
    ("Cove,1,no", "Bay,1,no"),
    ("Cove,1,no", "Cove,1,yes"),
    ("Cove,12,no", "Cove1,2,no"),
    (`"a,b",c,no`, `a,"b,c",no`),
    ("Cove,,no", ",Cove,no"),
  )
  expect repeats_in(first, second) == 0
}

test "three rows alike make two extra copies, and a row like the headings makes none" {
  expect repeats_in("other,3,yes", "Other,3,YES") == 2
  expect repeats_in("Place,Tide,Found", "Cove,1,no") == 0
}
