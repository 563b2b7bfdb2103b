// The farms on which the page is compared with the model, and tests that they reach every case.
import ../choices { Choices }
import ../conditions { Conditions, Likeness, Rainfall }
import ../field { Field, FieldName, Hectares }
import ../needs { Needs }
import ../samples { farm_of, four_fields }
import ../sites { Soil }
import ../terms { GrainPrice, SeedCost, Terms, WheatLimit }
import ../trials { SowingDay }
import ../varieties { Variety }
import ./plain_finalists { best_marks, meeting_line, place_line }
import ./plain_plan { plan_lines }
import ./plain_ranking { Setup, model_of, tried }
import ./plain_verdict { headline_of, mentions_of }

const filter_sets = [
  Needs { rust: 7 },
  Needs { septoria: 7, tallest: 90 },
  Needs { fusarium: 7 },
  Needs { ripening: :late },
  Needs { rust: 9, ripening: :mid },
  Needs { tallest: 85 },
  Needs { rust: 5, septoria: 5, fusarium: 6, tallest: 100, ripening: :early },
  Needs { septoria: 8, fusarium: 8 },
  Needs { rust: 6, septoria: 6, fusarium: 6 },
  Needs { fusarium: 5, tallest: 80 },
  Needs { septoria: 6, ripening: :mid },
]

// Between them, these have every soil with every match, and every variety as the current one. They
// include the far corners, where there are few trials.
pub fn farms() -> List<Setup> {
  climates: List<(Rainfall, SowingDay)> = [(450, 0), (600, 25), (950, 60), (740, 42), (860, 10)]
  spread = List.filled_by(24, i => Setup {
    conditions: Conditions {
      soil: Soil.all[i % 4],
      rain: climates[i % 5].0,
      sown: climates[i % 5].1,
    },
    likeness: Likeness.all[i % 3],
    current: Variety.all[i % 18],
    needs: filter_sets[i % filter_sets.size],
  })

  // Nothing beats the current wheat on these two. It passes the filters on the first alone.
  sandy = Conditions { soil: :sand, rain: 450, sown: 25 }
  wet = Conditions { soil: :loam, rain: 900, sown: 30 }
  spread + [
    Setup { conditions: sandy, likeness: :similar, current: :fieldfare, needs: Needs { rust: 8 } },
    Setup { conditions: wet, likeness: :similar, current: :bellwether, needs: Needs { rust: 9 } },
  ]
}

test "the filtered farms reach every verdict" {
  headlines = farms().map(setup => headline_of(model_of(setup)))
  for words in ["leads", "Stay", "No gain", "Too few", "Nothing"] {
    expect headlines.count(it => it.contains(words)) >= 2
  }
}

test "the farms reach each kind of mention" {
  lines = farms().flat_map(
    it => mentions_of(model_of(it)) + mentions_of(model_of(Setup { ..it, needs: Needs {} }))
  )
  for words in ["The fallback", "Head to head", "may be luck"] {
    expect lines.count(it => it.contains(words)) >= 2
  }
}

// Three varieties that differ from farm to farm, whatever their ranks, and whatever the filters.
pub fn finalists_for(setup: Setup) -> List<Variety> {
  [Int(4), 13, 7].map(step => Variety.all[(Int(setup.current) + step) % 18])
}

test "the farms' finalists reach every kind of place, mark and meeting" {
  var seen = List<Text>()
  for setup in farms() {
    (model, picked) = (model_of(setup), finalists_for(setup))
    finalists = picked.map(it => tried(model.plots, it, setup.current))
    seen.append(finalists.map(it => place_line(model, it)))
    seen.append(finalists.flat_map(it => best_marks(it, finalists)))
    seen.push(meeting_line(model, picked[0], picked[1]))
  }

  for words in [
    "Rank ", "Too few trials", "Fails", "with too few", "gain Best", "lost Best", "years Best",
    "more than", "less than", "too few to say",
  ] {
    expect seen.count(it => it.contains(words)) >= 3
  }
}

// Each of the farms above, with 1 to 8 fields and its own settings.
pub fn planned_farms() -> List<Choices> {
  var all = List<Choices>()
  for i, setup in farms() {
    var choices = farm_of(List.filled_by(1 + i % 8, id => Field {
      id,
      name: FieldName("Strip {id}"),
      area: Hectares(1 + (37 * i + 111 * id) % 500),
      soil: Soil.all[(i + id) % 4],
      sown: SowingDay((setup.conditions.sown + 17 * id) % 61),
    }))

    (choices.rain, choices.likeness) = (setup.conditions.rain, setup.likeness)
    choices.grow(setup.current)
    if i % 5 < 2 { choices.needs = setup.needs }
    choices.terms = Terms {
      limit: WheatLimit(1 + i / 2 % 3),
      grain_price: GrainPrice(500 - 17 * i),
      seed_cost: SeedCost(13 * i % 70),
      only_proven: i % 7 == 3,
    }

    all.push(choices)
  }

  // On these, some field's wheat beat its leader, was level with it, or seldom met it.
  all.push(four_fields())
  rains: List<(Rainfall, WheatLimit)> = [(450, 1), (550, 2), (600, 1)]
  for (rain, limit) in rains {
    var choices = four_fields()
    (choices.rain, choices.terms) = (rain, Terms { limit, only_proven: true })
    all.push(choices)
  }

  all
}

test "the planned farms reach every reason and warning" {
  set_time_limit(120s)
  lines = planned_farms().flat_map(plan_lines)
  for words in [
    "nothing to order", "has a rank", "Nothing qualifies", "your limit", "your filters",
    "no dry-year", "fell behind", "more than", "less than", "the same as", "head to head",
    "too few to say",
  ] {
    expect lines.count(it => it.contains(words)) >= 2
  }
}
