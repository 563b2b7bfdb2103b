// The wheats on offer, as a seed catalog would describe them. All of them are made up.

// Resistance to a disease, on the usual scale from 1 (none) to 9 (the best).
pub type Resistance = Int where 1 <= it <= 9

pub table Disease | label: Str {
  rust            | "Yellow rust"
  septoria        | "Septoria"
  fusarium        | "Fusarium"
}

pub table Ripening | label: Str {
  early            | "Early"
  mid              | "Mid"
  late             | "Late"
}

// Heights are in centimeters.
pub table Variety | label: Str | height: Int | ripening: Ripening | rust: Resistance
    | septoria: Resistance | fusarium: Resistance {
  amberley    | "Amberley"    | 88  | :mid   | 7 | 6 | 5
  bellwether  | "Bellwether"  | 92  | :mid   | 5 | 5 | 6
  brackwater  | "Brackwater"  | 96  | :late  | 8 | 8 | 6
  candlemas   | "Candlemas"   | 84  | :early | 6 | 5 | 7
  corncrake   | "Corncrake"   | 101 | :early | 8 | 6 | 7
  drover      | "Drover"      | 90  | :early | 7 | 5 | 6
  dunnock     | "Dunnock"     | 76  | :mid   | 9 | 7 | 4
  fieldfare   | "Fieldfare"   | 86  | :mid   | 8 | 7 | 7
  goldspur    | "Goldspur"    | 80  | :late  | 4 | 6 | 5
  larkrise    | "Larkrise"    | 82  | :early | 9 | 4 | 6
  marlpit     | "Marlpit"     | 94  | :late  | 6 | 7 | 8
  nightjar    | "Nightjar"    | 85  | :mid   | 9 | 8 | 7
  quern       | "Quern"       | 108 | :late  | 7 | 7 | 8
  redshank    | "Redshank"    | 89  | :late  | 5 | 9 | 6
  sunspire    | "Sunspire"    | 79  | :late  | 6 | 5 | 4
  thistledown | "Thistledown" | 98  | :early | 4 | 4 | 7
  tollgate    | "Tollgate"    | 83  | :mid   | 3 | 6 | 5
  wainwright  | "Wainwright"  | 91  | :mid   | 7 | 7 | 6
}

// The ranking breaks its last ties by this order, which is the alphabet's.
claim every one: Variety {
  every other: Variety { (Int(one) <= Int(other)) == (one.label <= other.label) }
}

pub fn Variety.resistance(self, disease: Disease) -> Resistance {
  match disease {
    :rust => @rust
    :septoria => @septoria
    :fusarium => @fusarium
  }
}

pub fn Variety.description(self) -> Text {
  "{@height} cm · {@ripening.label} · Rust {@rust} · Septoria {@septoria} · Fusarium {@fusarium}"
}

expect Disease.all.map(disease => Variety.dunnock.resistance(disease)) == [9, 7, 4]
