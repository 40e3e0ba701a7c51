test "each explanation names only years that its chart has" {
  for passage in article.passages {
    for word in passage.explanation.replace(",", "").replace(".", "").split(' ') {
      number = word.to_int() else continue
      expect passage.series.years.any(year => year == number)
    }
  }
}
