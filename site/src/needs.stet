// What a family asks of a variety besides yield.
import ./varieties { Disease, Resistance, Ripening, Variety }

// The three diseases have the least resistance that will do, and `tallest` is in centimeters.
// Whatever is none isn't asked for.
pub data Needs {
  rust: Resistance? = none,
  septoria: Resistance? = none,
  fusarium: Resistance? = none,
  tallest: Int? = none,
  ripening: Ripening? = none,
}

// Whether any filter is set, even one that hides nothing.
pub fn Needs.has_filters(self) -> Bool { self != Needs {} }

pub fn Needs.least_resistance(self, disease: Disease) -> Resistance? {
  match disease {
    :rust => @rust
    :septoria => @septoria
    :fusarium => @fusarium
  }
}

pub fn Needs.with_resistance(self, disease: Disease, least: Resistance?) -> Needs {
  match disease {
    :rust => Needs { ..self, rust: least }
    :septoria => Needs { ..self, septoria: least }
    :fusarium => Needs { ..self, fusarium: least }
  }
}

pub spec fn Needs.are_met_by(self, variety: Variety) -> Bool {
  (if @rust is some(least) { variety.rust >= least })
    and (if @septoria is some(least) { variety.septoria >= least })
    and (if @fusarium is some(least) { variety.fusarium >= least })
    and (if @tallest is some(most) { variety.height <= most })
    and (if @ripening is some(wanted) { variety.ripening == wanted })
}

pub fn Needs.allow(self, variety: Variety) -> Bool {
  claim result == @are_met_by(variety)

  Disease.all.all(disease => variety.resistance(disease) >= (@least_resistance(disease) else 1))
    and variety.height <= (@tallest else variety.height)
    and variety.ripening == (@ripening else variety.ripening)
}

// The varieties that could replace the current one.
pub fn Needs.candidates(self, current: Variety) -> List<Variety> {
  claim every variety: Variety {
    result.has(variety) == (variety != current and @are_met_by(variety))
  }

  claim every later in 0..result.size {
    every earlier in 0..later { result[earlier] != result[later] }
  }

  Variety.all.filter(variety => variety != current and @allow(variety))
}

test "with no needs, every variety but the current one is a candidate" {
  expect Needs {}.candidates(:amberley) == Variety.all[1..]
}

test "a variety that's exactly at a limit passes" {
  expect Needs { rust: 9, tallest: 82 }.candidates(:amberley) == [:dunnock, :larkrise]
  expect Needs { septoria: 8, ripening: :late }.candidates(:amberley) == [:brackwater, :redshank]
  expect Needs { fusarium: 8 }.candidates(:quern) == [:marlpit]
}
