// The made-up farms that host the trials.

// The soils are in order from lightest to heaviest, so neighbors in this list are the most alike.
pub table Soil | label: Str {
  sand         | "Sand"
  loam         | "Loam"
  clay_loam    | "Clay loam"
  clay         | "Clay"
}

// `usual_rain` is the site's long-term average, in millimeters a year.
pub table Site  | label: Str      | soil: Soil | usual_rain: Int {
  gorse_hill    | "Gorse Hill"    | :sand      | 470
  warren_lodge  | "Warren Lodge"  | :sand      | 515
  blowing_heath | "Blowing Heath" | :sand      | 565
  coney_green   | "Coney Green"   | :sand      | 610
  fir_covert    | "Fir Covert"    | :sand      | 660
  broom_end     | "Broom End"     | :sand      | 715
  sandpit_lane  | "Sandpit Lane"  | :sand      | 765
  bracken_rise  | "Bracken Rise"  | :sand      | 820
  linnet_common | "Linnet Common" | :sand      | 870
  whin_moor     | "Whin Moor"     | :sand      | 925
  barley_mow    | "Barley Mow"    | :loam      | 485
  long_acre     | "Long Acre"     | :loam      | 535
  abbots_grange | "Abbots Grange" | :loam      | 580
  orchard_leys  | "Orchard Leys"  | :loam      | 630
  millfield     | "Millfield"     | :loam      | 675
  home_farm     | "Home Farm"     | :loam      | 725
  tithe_barn    | "Tithe Barn"    | :loam      | 780
  elm_cross     | "Elm Cross"     | :loam      | 830
  cider_vale    | "Cider Vale"    | :loam      | 885
  fern_combe    | "Fern Combe"    | :loam      | 935
  windmill_down | "Windmill Down" | :clay_loam | 465
  rook_wood     | "Rook Wood"     | :clay_loam | 520
  church_piece  | "Church Piece"  | :clay_loam | 570
  ash_spinney   | "Ash Spinney"   | :clay_loam | 615
  hare_park     | "Hare Park"     | :clay_loam | 665
  oxlip_green   | "Oxlip Green"   | :clay_loam | 710
  manor_court   | "Manor Court"   | :clay_loam | 760
  hazel_bank    | "Hazel Bank"    | :clay_loam | 815
  otter_ford    | "Otter Ford"    | :clay_loam | 865
  mist_hollow   | "Mist Hollow"   | :clay_loam | 920
  brick_kiln    | "Brick Kiln"    | :clay      | 490
  cold_harbor   | "Cold Harbor"   | :clay      | 540
  potters_end   | "Potters End"   | :clay      | 590
  oak_hanger    | "Oak Hanger"    | :clay      | 640
  stiff_furlong | "Stiff Furlong" | :clay      | 690
  moat_house    | "Moat House"    | :clay      | 740
  willow_holt   | "Willow Holt"   | :clay      | 790
  rush_meadow   | "Rush Meadow"   | :clay      | 840
  heron_marsh   | "Heron Marsh"   | :clay      | 890
  sedge_bottom  | "Sedge Bottom"  | :clay      | 940
}
