Luz, Tacloban: pay PHP 6000.00 (earned PHP 6000.00, cover left PHP 4000.00)
  Decided by Typhoon
  Typhoon: met
    line 21: pay 60% within 50 km at 118 km/h
    37.225 km away with winds of 157.3 km/h, at 2027-11-20 11:01:12
  Three-day rain: met
    line 27: pay 20% at 200 mm
    281.4 mm in all
      2027-11-19: 42 mm at Tacloban Airport
      2027-11-20: 188.4 mm at Tacloban Airport
      2027-11-21: 51 mm at Tacloban Airport
Ben, Ormoc: pay PHP 1875.13 (earned PHP 3000.20, cover left PHP 0.00)
  Decided by Three-day rain
  Typhoon: met
    line 20: pay 25% within 100 km at 89 km/h
    73.527 km away with winds of 151.5 km/h, at 2027-11-20 12:00:43
  Three-day rain: met
    line 28: pay 40% at 300 mm
    331.5 mm in all
      2027-11-20: 204 mm at Kananga (backup)
      2027-11-21: 96.5 mm at Ormoc Port
      2027-11-22: 31 mm at Ormoc Port
Cora, Maasin: pay PHP 0.00 (earned PHP 0.00, cover left PHP 5000.00)
  Up to PHP 3750.00 more depends on missing rainfall
  Typhoon: not met
    160.514 km away with winds of 159.6 km/h, at 2027-11-20 10:37:59
  Three-day rain: undecided
    97 mm in all
      2027-11-19: 12 mm at Maasin City
      2027-11-20: 85 mm at Maasin City
    no reading for 2027-11-21
Dodong, Tacloban: pay PHP 0.00 (earned PHP 0.00, cover left PHP 10000.00)
  Typhoon: not covered
  Three-day rain: not covered
