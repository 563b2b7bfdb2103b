import ./field { home_field }
import ./samples { archive_of, trial }

test "only similar trials count, and only those of dry years count as dry" {
  archive = archive_of([
    trial(:millfield, 2018, [(:bellwether, 600), (:drover, 660), (:quern, 700)]),
    trial(:long_acre, 2018, [(:bellwether, 600), (:drover, 690), (:quern, 700)]),
    trial(:millfield, 2019, [(:bellwether, 900), (:drover, 880), (:quern, 900)]),
    trial(:millfield, 2020, [(:bellwether, 700), (:drover, 730)]),
    trial(:brick_kiln, 2018, [(:bellwether, 600), (:drover, 900), (:quern, 900)]),
  ])
  report = Report(archive, [2018, 2020], Choices(), home_field(:loam, 20))

  expect report.overall(:drover).average_gain() == 40
  expect report.dry_gain(:drover) == 60
  expect report.in_dry_years(:quern).shared() == 2 and report.dry_gain(:quern) is none
  expect report.ranked().is_empty() and report.unranked().size == 17
}
