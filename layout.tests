test "a small object gets the fewest cells that hold it" {
  for words in 1..=max_small_words { expect cells_for(words - 1) == words.ceil_div(cell_words) }
}
