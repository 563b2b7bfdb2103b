test "there's room for three different finalists, besides the current variety" {
  var choices = Choices()
  for variety in [Variety.drover, :drover, :bellwether, :quern, :marlpit, :dunnock] {
    choices.add_finalist(variety)
  }

  expect choices.finalists == [:drover, :quern, :marlpit]
  choices.grow(:quern)
  expect choices.finalists == [:drover, :marlpit]
}

test "saved choices that break the rules aren't loaded" {
  expect json.try_decode<Choices>(`{"finalists":["quern"]}`)?.finalists == [Variety.quern]
  expect json.try_decode<Choices>(`{"finalists":["quern","quern"]}`) is none
  expect json.try_decode<Choices>(`{"finalists":["bellwether"]}`) is none
  expect json.try_decode<Choices>(`{"farm":{"soil":"loam","rain":9000,"sown":25}}`) is none
}
