import ./samples { four_fields }

test "there's room for three different finalists, besides the current variety" {
  var choices = Choices()
  for variety in [Variety.drover, :drover, :bellwether, :quern, :marlpit, :dunnock] {
    choices.add_finalist(variety)
  }

  expect choices.finalists == [:drover, :quern, :marlpit]
  choices.grow(:quern)
  expect choices.finalists == [:drover, :marlpit]
}

test "a farm that has lost a field is still the same farm, and a copy with new ids isn't" {
  var smaller = four_fields()
  smaller.remove_field(0)
  expect smaller.is_same_farm(four_fields()) and not smaller.looks_like(four_fields())

  renumbered = four_fields().with_ids_from(7)
  expect renumbered.looks_like(four_fields()) and not renumbered.is_same_farm(four_fields())
}

test "saved choices that break the rules aren't loaded" {
  expect json.try_decode<Choices>(`{"finalists":["quern"]}`)?.finalists == [Variety.quern]
  expect json.try_decode<Choices>(`{"finalists":["quern","quern"]}`) is none
  expect json.try_decode<Choices>(`{"finalists":["bellwether"]}`) is none
  expect json.try_decode<Choices>(`{"farm":{"soil":"loam","rain":9000,"sown":25}}`) is none
}

test "saved choices can't hold a fourth finalist" {
  expect json.try_decode<Choices>(`{"finalists":["quern","drover","marlpit"]}`) is not none
  expect json.try_decode<Choices>(`{"finalists":["quern","drover","marlpit","dunnock"]}`) is none
}

test "any choices come back the same from being saved or sent in a link" (choices: Choices) {
  expect json.try_decode<Choices>(json.encode(choices)) == choices
}

test "choices from before there were fields become Home, of 20 hectares, and lose nothing" {
  choices = json.decode<Choices>(
    `{"farm":{"soil":"clay","rain":710,"sown":3},"likeness":"broad","needs":{"rust":7},"current":"quern","finalists":["drover"]}`
  )
  expect choices.fields == [Field { id: 0, name: "Home", area: 20, soil: :clay, sown: 3 }]
  expect choices.rain == 710 and choices.likeness == :broad and choices.needs == Needs { rust: 7 }
  expect choices.current == :quern and choices.finalists == [:drover]
}

fn read_fields(fields: [(Int, Text, Int)]) -> Choices? {
  written = fields.map(
    ((id, name, area)) => json.fill(
      `{"id":?,"name":?,"area":?,"soil":"sand","sown":0}`,
      id,
      name,
      area,
    )
  )
  json.try_decode<Choices>(`{"stet_version":2,"fields":[` + written.join(",") + "]}")
}

test "saved choices have 1 to 8 fields" {
  count = each(0..=9)
  choices = read_fields(List.filled_by(count, i => (i, "Strip {i}", 5)))
  expect (choices is not none) == (1 <= count <= 8)
}

test "saved fields that break the rules aren't loaded" {
  expect read_fields([(1, "Brook", 1), (2, "é".repeat(24), 500)]) is not none
  bad: (Int, Text, Int) = each(
    (1, "Heath", 5),
    (2, "BROOK", 5),
    (2, "", 5),
    (2, " Heath", 5),
    (2, "é".repeat(25), 5),
    (2, "Heath", 0),
    (2, "Heath", 501),
  )
  expect read_fields([(1, "Brook", 1), bad]) is none
}

test "a list of fields with no version isn't taken for an older farm" {
  expect json.try_decode<Choices>(`{"fields":[]}`) is none
}

test "any older choices still open" (drawn: ChoicesV1) {
  older = ChoicesV1 { ..drawn, fields: none }
  choices = json.decode<Choices>(json.encode(older))
  expect choices.fields.map(it => choices.conditions_on(it)) == [older.farm]
  expect choices.likeness == older.likeness and choices.needs == older.needs
  expect choices.current == older.current and choices.finalists == older.finalists
}

test "saved settings that are out of range aren't loaded" {
  terms = each(`{"limit":0}`, `{"limit":4}`, `{"grain_price":49}`, `{"seed_cost":301}`, `{}`)
  choices = json.try_decode<Choices>(`{"stet_version":2,"terms":` + terms + "}")
  expect (choices is not none) == (terms == `{}`)
}
