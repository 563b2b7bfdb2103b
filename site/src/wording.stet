// How numbers, dates, lists and refusals are written on the page.
import ./choices { FieldRefusal, most_fields }
import ./trials { SowingDay, Year }

pub fn tonnes(hundredths: Int) -> Text {
  "{hundredths.abs() / 100}.{(hundredths.abs() % 100).zero_pad(2)}"
}

pub fn signed_tonnes(hundredths: Int) -> Text {
  sign = if hundredths > 0 { "+" } else if hundredths < 0 { "−" } else { "" }
  "{sign}{tonnes(hundredths)}"
}

pub fn euros(amount: Int) -> Text { "€{amount.with_commas()}" }

pub fn sowing_date(day: SowingDay) -> Text {
  match day {
    0..=10 => "Sep {day + 20}"
    11..=41 => "Oct {day - 10}"
    else => "Nov {day - 41}"
  }
}

pub fn short_year(year: Year) -> Text { "’{(year % 100).zero_pad(2)}" }

pub fn joined(words: [Text], conjunction: Str = "and") -> Text {
  if words.size < 2 { return words.join("") }
  "{words[..words.size - 1].join(", ")} {conjunction} {words[words.size - 1]}"
}

pub table refusal_sentence(refusal: FieldRefusal) -> Text {
  :gone       => "That field was removed in another tab."
  :name_taken => "Another field already has that name."
  :no_room    => "A farm can't have more than {most_fields} fields."
  :only_field => "A farm's only field can't be removed."
}

expect [845, 5, 0, -5, -120].map(signed_tonnes) == ["+8.45", "+0.05", "0.00", "−0.05", "−1.20"]
expect [sowing_date(0), sowing_date(10), sowing_date(11)] == ["Sep 20", "Sep 30", "Oct 1"]
expect [sowing_date(41), sowing_date(42), sowing_date(60)] == ["Oct 31", "Nov 1", "Nov 19"]
expect joined([]) == "" and joined(["a"]) == "a" and joined(["a", "b", "c"], "or") == "a, b or c"
