// Invents the trial results, the same ones on every visit. The finder sees only the yields, and
// none of the hidden traits here that produced them.
import random { Rng }
import ./sites { Site, Soil }
import ./trials { Archive, SowingDay, Trial, Year, Yield, last_sowing_day }
import ./varieties { Variety }

const seed = 7

// There's room for only some of the varieties in each trial.
const percent_entered = 74

// `rain_percent` is of the usual rain, and `bonus` is what the sunshine added to every yield.
data Weather { year: Year, rain_percent: Int, bonus: Int }

const weather_by_year = [
  Weather { year: 2015, rain_percent: 102, bonus: 60 },
  Weather { year: 2016, rain_percent: 116, bonus: -50 },
  Weather { year: 2017, rain_percent: 95, bonus: 10 },
  Weather { year: 2018, rain_percent: 68, bonus: -20 },
  Weather { year: 2019, rain_percent: 105, bonus: 95 },
  Weather { year: 2020, rain_percent: 78, bonus: -50 },
  Weather { year: 2021, rain_percent: 108, bonus: 55 },
  Weather { year: 2022, rain_percent: 73, bonus: -10 },
  Weather { year: 2023, rain_percent: 110, bonus: 70 },
  Weather { year: 2024, rain_percent: 128, bonus: -90 },
  Weather { year: 2025, rain_percent: 101, bonus: 85 },
  Weather { year: 2026, rain_percent: 97, bonus: 0 },
]

// How a variety differs from the average wheat. After its `vigor`, each trait is what it gains for
// a step toward heavier soil, 100 mm more rain, ten days' later sowing, or a tenth less rain than
// usual.
data Nature { vigor: Int, clay: Int, wet: Int, late: Int, drought: Int }

table nature_of(variety: Variety) -> Nature {
  :amberley    => Nature { vigor: 12, clay: 4, wet: 0, late: -14, drought: 0 }
  :bellwether  => Nature { vigor: 0, clay: 0, wet: 0, late: 0, drought: 0 }
  :brackwater  => Nature { vigor: 14, clay: 10, wet: 22, late: -4, drought: -10 }
  :candlemas   => Nature { vigor: 8, clay: 0, wet: -2, late: 26, drought: 2 }
  :corncrake   => Nature { vigor: 0, clay: -24, wet: -2, late: 4, drought: 10 }
  :drover      => Nature { vigor: 2, clay: -10, wet: -14, late: 2, drought: 22 }
  :dunnock     => Nature { vigor: 24, clay: 8, wet: 2, late: -16, drought: -12 }
  :fieldfare   => Nature { vigor: 34, clay: -2, wet: -4, late: -4, drought: 6 }
  :goldspur    => Nature { vigor: 34, clay: 6, wet: -12, late: -6, drought: -30 }
  :larkrise    => Nature { vigor: 10, clay: -18, wet: -16, late: 8, drought: 4 }
  :marlpit     => Nature { vigor: 10, clay: 34, wet: 2, late: 6, drought: 2 }
  :nightjar    => Nature { vigor: 40, clay: 0, wet: 6, late: 0, drought: 0 }
  :quern       => Nature { vigor: -48, clay: -4, wet: 6, late: 4, drought: 14 }
  :redshank    => Nature { vigor: 10, clay: -12, wet: 26, late: 8, drought: -8 }
  :sunspire    => Nature { vigor: -6, clay: 6, wet: -4, late: -4, drought: -30 }
  :thistledown => Nature { vigor: -24, clay: -12, wet: -8, late: 14, drought: 6 }
  :tollgate    => Nature { vigor: -16, clay: 12, wet: -8, late: -10, drought: -4 }
  :wainwright  => Nature { vigor: 22, clay: 14, wet: 8, late: 10, drought: -2 }
}

// Varieties come and go. Sunspire's breeder had the luck to enter it only in bumper years.
table was_on_trial(variety: Variety, year: Year) -> Bool {
  :sunspire               | 2019 or 2021 or 2023 or 2025 => true
  :sunspire               | _                            => false
  :nightjar               | _                            => year == 2026
  :goldspur               | _                            => year >= 2022
  :dunnock or :redshank   | _                            => year >= 2019
  :fieldfare or :larkrise | _                            => year >= 2017
  :drover                 | _                            => 2016 <= year <= 2024
  :tollgate               | _                            => year <= 2021
  :thistledown            | _                            => year <= 2018
  _                       | _                            => true
}

// What the soil yields in a fair year, and what it loses for each tenth of the rain that fails.
table soil_yield(soil: Soil) -> (Int, Int) {
  :sand      => (760, 62)
  :loam      => (900, 44)
  :clay_loam => (925, 36)
  :clay      => (880, 30)
}

pub fn made_up_archive() -> Archive {
  var rng = random.new(seed), archive = Archive()
  for weather in weather_by_year {
    for site in Site.all {
      archive.record(grow_trial(edit rng, site, weather)) catch _ {
        panic("a year is listed twice")
      }
    }
  }

  archive
}

fn grow_trial(edit rng: Rng, site: Site, weather: Weather) -> Trial {
  sown = SowingDay(rng.between(0, last_sowing_day))
  rain_percent = weather.rain_percent + scatter(edit rng, 5)
  shortfall = max(0, 100 - rain_percent)
  (fair_yield, thirst) = soil_yield(site.soil)
  field_yield = fair_yield + weather.bonus - thirst * shortfall / 10 - sown + scatter(edit rng, 50)

  var yields = Map<Variety, Yield>()
  for variety in Variety.all {
    // Bellwether is the control, which is in every trial.
    has_room = variety == :bellwether or rng.below(100) < percent_entered
    if has_room and was_on_trial(variety, weather.year) {
      edge = advantage(nature_of(variety), site, sown, shortfall)
      yields[variety] = Yield(field_yield + edge + scatter(edit rng, 22))
    }
  }

  Trial { site, year: weather.year, sown, rain: u16(site.usual_rain * rain_percent / 100), yields }
}

fn advantage(nature: Nature, site: Site, sown: SowingDay, shortfall: Int) -> Int {
  nature.vigor
    + nature.clay * (2 * Int(site.soil) - 3) / 2
    + nature.wet * (site.usual_rain - 700) / 100
    + nature.late * (sown - 30) / 10
    + nature.drought * shortfall / 10
}

// A roughly bell-shaped error. It's made of whole numbers, so every browser gets the same one.
fn scatter(edit rng: Rng, spread: Size) -> Int {
  rng.between(-spread, spread) + rng.between(-spread, spread) + rng.between(-spread, spread)
}
