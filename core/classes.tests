test "each length gets the smallest class that fits, which wastes less than a quarter" {
  for words in 2..=page_words {
    class = class_of(words)
    expect words_of(class - 1) < words <= words_of(class)
    expect 4 * (words_of(class) - words) < words
  }
}
