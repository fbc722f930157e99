import ./sheet { problems, spans }

test "a table with tabs is split at them, however many commas its remarks have" {
  row = "\t\"1, 2\n3, 4, 5\"\t"

  expect spans("From\tNote\tTo\n0{row}1\n1{row}2\n2{row}3").rows_of("")
    == [(0, 1000), (1000, 2000), (2000, 3000)]
}

expect problems("From,To,Note\n0,1,\"\t\n\t\n\t\n\ta\"\n1,2,b").is_empty()
expect spans("\"Hole\nID\"\tFrom\tTo\nA\t1\t2").rows_of("A") == [(1000, 2000)]

// Headings with two kinds of separator leave it to be guessed from the rows.
expect spans("From\tNote, if any\tTo\n0\t\"Bucky\" quartz, white\t1").rows_of("") == [(0, 1000)]

expect spans("\u{feff}\"Note,\"\"if\"\" any\",From,To\na,0,1").rows_of("") == [(0, 1000)]
