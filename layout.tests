test "a small object gets the smallest cell that holds it" {
  for words in 1..=max_small_words {
    class = try size_class(words)
    expect cell_sizes[class] >= words
    expect class == 0 or cell_sizes[class - 1] < words
    expect words == 1 or (cell_sizes[class] - words) * 5 < cell_sizes[class]
  }

  expect size_class(max_small_words + 1) is none
}
