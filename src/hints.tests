test "each word keeps its first letter or digit, and all its punctuation" {
  expect for_clue("UNDER THE OLD OAK") == "U____ T__ O__ O__"
  expect for_clue("IT'S WELL-HIDDEN!") == "I_'_ W___-______!"
  expect for_clue(`"WALK" 20 STEPS - (NORTH)`) == `"W___" 2_ S____ - (N____)`
  expect for_clue("4-7-1") == "4-_-_"
  expect for_clue("A B ...CD") == "A B ...C_"
}

test "a hint that would be the whole clue is all blanks" {
  expect for_clue("X") == "_"
  expect for_clue("4 7 1") == "_ _ _"
  expect for_clue("(A) + B!") == "___ _ __"
  expect for_clue("... --- ...") == "___ ___ ___"
}
