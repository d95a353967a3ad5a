Luz, Tacloban: send PHP 8000.00 (cover left PHP 2000.00)
  Amihan, 2027-11-19 to 2027-11-22: pay PHP 6000.00 (earned PHP 6000.00, cover left PHP 4000.00)
    Decided by Typhoon
    Typhoon: met
      line 21: pay 60% within 50 km at 118 km/h
      storm Amihan
      37.225 km away with winds of 157.3 km/h, at 2027-11-20 11:01:12
    Three-day rain: met
      line 27: pay 20% at 200 mm
      281.4 mm in all
        2027-11-19: 42 mm at Tacloban Airport
        2027-11-20: 188.4 mm at Tacloban Airport
        2027-11-21: 51 mm at Tacloban Airport
  December rains, 2027-12-05 to 2027-12-06: pay PHP 2000.00 (earned PHP 2000.00, cover left PHP 2000.00)
    Decided by Three-day rain
    Typhoon: not met
    Three-day rain: met
      line 27: pay 20% at 200 mm
      260 mm in all
        2027-12-05: 130 mm at Tacloban Airport
        2027-12-06: 130 mm at Tacloban Airport
  Overlooked weather
    Three-day rain, 2027-12-04 to 2027-12-06
      line 29: pay 75% at 450 mm
      450 mm in all
        2027-12-04: 190 mm at Tacloban Airport
        2027-12-05: 130 mm at Tacloban Airport
        2027-12-06: 130 mm at Tacloban Airport
  Record PHP 6000.00 for Amihan, 2027-11-19 to 2027-11-22
  Record PHP 2000.00 for December rains, 2027-12-05 to 2027-12-06
Ben, Ormoc: send PHP 1875.13 (cover left PHP 0.00)
  Amihan, 2027-11-19 to 2027-11-22: pay PHP 1875.13 (earned PHP 3000.20, cover left PHP 0.00)
    Decided by Three-day rain
    Typhoon: met
      line 20: pay 25% within 100 km at 89 km/h
      storm Amihan
      73.527 km away with winds of 151.5 km/h, at 2027-11-20 12:00:43
    Three-day rain: met
      line 28: pay 40% at 300 mm
      331.5 mm in all
        2027-11-20: 204 mm at Kananga (backup)
        2027-11-21: 96.5 mm at Ormoc Port
        2027-11-22: 31 mm at Ormoc Port
  December rains, 2027-12-05 to 2027-12-06: pay PHP 0.00 (earned PHP 0.00, cover left PHP 0.00)
    Typhoon: not met
    Three-day rain: not met
      52.5 mm in all
        2027-12-05: 40 mm at Ormoc Port
        2027-12-06: 12.5 mm at Ormoc Port
  Record PHP 1875.13 for Amihan, 2027-11-19 to 2027-11-22
Cora, Maasin: send PHP 0.00 (cover left PHP 5000.00)
  Up to PHP 3750.00 more depends on missing rainfall
  Amihan, 2027-11-19 to 2027-11-22: pay PHP 0.00 (earned PHP 0.00, cover left PHP 5000.00)
    Up to PHP 3750.00 more depends on missing rainfall
    Typhoon: not met
      storm Amihan
      160.514 km away with winds of 159.6 km/h, at 2027-11-20 10:37:59
    Three-day rain: undecided
      97 mm in all
        2027-11-19: 12 mm at Maasin City
        2027-11-20: 85 mm at Maasin City
      no reading for 2027-11-21
  December rains, 2027-12-05 to 2027-12-06: pay PHP 0.00 (earned PHP 0.00, cover left PHP 5000.00)
    Typhoon: not met
    Three-day rain: not met
      18 mm in all
        2027-12-05: 18 mm at Maasin City
        2027-12-06: 0 mm at Maasin City
  Overlooked weather
    Typhoon
      line 20: pay 25% within 100 km at 89 km/h
      storm Bagwis
      70 km away with winds of 100 km/h, at 2027-12-14 12:00:00
Dodong, Tacloban: send PHP 2000.00 (cover left PHP 8000.00)
  Amihan, 2027-11-19 to 2027-11-22: pay PHP 0.00 (earned PHP 0.00, cover left PHP 10000.00)
    Typhoon: not covered
    Three-day rain: not covered
  December rains, 2027-12-05 to 2027-12-06: pay PHP 2000.00 (earned PHP 2000.00, cover left PHP 8000.00)
    Decided by Three-day rain
    Typhoon: not met
    Three-day rain: met
      line 27: pay 20% at 200 mm
      260 mm in all
        2027-12-05: 130 mm at Tacloban Airport
        2027-12-06: 130 mm at Tacloban Airport
  Overlooked weather
    Three-day rain, 2027-12-04 to 2027-12-06
      line 29: pay 75% at 450 mm
      450 mm in all
        2027-12-04: 190 mm at Tacloban Airport
        2027-12-05: 130 mm at Tacloban Airport
        2027-12-06: 130 mm at Tacloban Airport
  Record PHP 2000.00 for December rains, 2027-12-05 to 2027-12-06
Total to send: PHP 11875.13
