test "a column is counted over the rows of the right width" {
  sheet = Sheet.new(copy "a 1\nab1\n  x\nzzzzzz\n".bytes)
  profile = Profile.of(sheet, Shape.of(sheet))
  expect profile.rows == [0, 1, 2]
  expect profile.at(2)
    == Column { filled: 3, digits: 2, letters: 1, numeric: 2, joined: 1, next_words: 1, repeats: 1 }
}
