// One of a farm's fields.
import unicode
import ./sites { Soil }
import ./trials { SowingDay }

pub const longest_name = 24
pub const most_hectares = 500

pub type FieldName = Text where 1 <= it.char_count() <= longest_name and unicode.trim(it) == it
pub type Hectares = Int where 1 <= it <= most_hectares

pub fn read_name(typed: Str) -> FieldName? { FieldName.of(unicode.trim(typed)) }

pub fn read_area(typed: Str) -> Hectares? { Hectares.of(try unicode.trim(typed).to_int()) }

// A field is known by its id, since another tab can change its name and its place in the list.
pub data Field { key id: Int, name: FieldName, area: Hectares, soil: Soil, sown: SowingDay }

// The only field of the example farm, or of one that was described before there were fields.
pub fn home_field(soil: Soil, sown: SowingDay) -> Field {
  Field { id: 0, name: "Home", area: 20, soil, sown }
}

pub type FieldChange = name(FieldName) | area(Hectares) | soil(Soil) | sown(SowingDay)

pub fn Field.changed(self, change: FieldChange) -> Field {
  match change {
    :name(name) => Field { ..self, name }
    :area(area) => Field { ..self, area }
    :soil(soil) => Field { ..self, soil }
    :sown(sown) => Field { ..self, sown }
  }
}

// The key also matches ß with SS, and an accent however it was typed. Saved names are only held to
// the first test, since reading them has to be proved not to panic.
pub fn is_same_name(one: Str, other: Str) -> Bool {
  unicode.equals_no_case(one, other) or unicode.name_key(one) == unicode.name_key(other)
}

pub fn unused_name(fields: [Field]) -> FieldName {
  claim every it in fields { not is_same_name(it.name, result) }

  var number = fields.size + 1
  loop {
    name = FieldName("Field {number}")
    if not fields.any(it => is_same_name(it.name, name)) { return name }
    number += 1
  }
}

expect read_name(" Long Acre\u{a0}") == "Long Acre" and read_name("  ") is none
expect read_name("é".repeat(24)) is not none and read_name("e".repeat(25)) is none
expect read_area("1") == 1 and read_area(" 500 ") == 500
expect unused_name([home_field(:loam, 0).changed(:name("FIELD 2"))]) == "Field 3"
expect is_same_name("Église", "éGLISE") and not is_same_name("Église", "Eglise")
expect is_same_name("Große", "GROSSE") and is_same_name("Pré", "Pre\u{301}")
