# Made-up terms for three markets on Leyte.
season 2027-06-01 to 2027-12-31

market Tacloban
  at 718 km east 1244 km north
  gauge Tacloban Airport
  backup Palo

market Ormoc
  at 675.5 km east 1217 km north
  gauge Ormoc Port
  backup Kananga

market Maasin
  at 702 km east 1121 km north
  gauge Maasin City

storm trigger Typhoon
  wait 7 days
  pay 25% within 100 km at 89 km/h
  pay 60% within 50 km at 118 km/h
  pay 100% within 25 km at 185 km/h

rain trigger Three-day rain
  wait 14 days
  total 3 days
  pay 20% at 200 mm
  pay 40% at 300 mm
  pay 75% at 450 mm
