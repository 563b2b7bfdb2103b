test "there's room for three different finalists, besides the current variety" {
  var choices = Choices()
  for variety in [Variety.drover, :drover, :bellwether, :quern, :marlpit, :dunnock] {
    choices.add_finalist(variety)
  }

  expect choices.finalists == [:drover, :quern, :marlpit]
  choices.grow(:quern)
  expect choices.finalists == [:drover, :marlpit]
}

test "saved choices that break the rules aren't loaded" {
  expect json.try_decode<Choices>(`{"finalists":["quern"]}`)?.finalists == [Variety.quern]
  expect json.try_decode<Choices>(`{"finalists":["quern","quern"]}`) is none
  expect json.try_decode<Choices>(`{"finalists":["bellwether"]}`) is none
  expect json.try_decode<Choices>(`{"farm":{"soil":"loam","rain":9000,"sown":25}}`) is none
}

test "saved choices can't hold a fourth finalist" {
  expect json.try_decode<Choices>(`{"finalists":["quern","drover","marlpit"]}`) is not none
  expect json.try_decode<Choices>(`{"finalists":["quern","drover","marlpit","dunnock"]}`) is none
}

test "any choices come back the same from being saved or sent in a link" (choices: Choices) {
  expect json.try_decode<Choices>(json.encode(choices)) == choices
}
