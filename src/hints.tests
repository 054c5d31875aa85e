test "each longer word keeps its first letter or digit, and all its punctuation" {
  expect for_clue("UNDER THE OLD OAK") == "U____ T__ O__ O__"
  expect for_clue("IT'S WELL-HIDDEN!") == "I_'_ W___-______!"
  expect for_clue(`"WALK" 20 STEPS - (NORTH)`) == `"W___" 2_ S____ _ (N____)`
  expect for_clue("4-7-1") == "4-_-_"
  expect for_clue("A B ...CD") == "_ _ ...C_"
}

test "a word that would be shown whole is all blanks, punctuation included" {
  expect for_clue("LOCKER 7") == "L_____ _"
  expect for_clue("I SAID - 7!") == "_ S___ _ __"
  expect for_clue("X") == "_"
  expect for_clue("4 7 1") == "_ _ _"
  expect for_clue("(A) + B!") == "___ _ __"
  expect for_clue("... --- ...") == "___ ___ ___"
}
