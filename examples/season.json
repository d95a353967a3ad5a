{
  "storms": [
    {"name": "Amihan", "track": [
      {"at": "2027-11-20T02:00:00+08:00", "east_km": 1010, "north_km": 1215, "wind_kph": 185},
      {"at": "2027-11-20T08:00:00+08:00", "east_km": 830, "north_km": 1255, "wind_kph": 175},
      {"at": "2027-11-20T14:00:00+08:00", "east_km": 625, "north_km": 1305, "wind_kph": 140},
      {"at": "2027-11-20T20:00:00+08:00", "east_km": 450, "north_km": 1360, "wind_kph": 110}
    ]},
    {"name": "Bagwis", "track": [
      {"at": "2027-12-14T06:00:00+08:00", "east_km": 852, "north_km": 1051, "wind_kph": 110},
      {"at": "2027-12-14T18:00:00+08:00", "east_km": 552, "north_km": 1051, "wind_kph": 90}
    ]}
  ],
  "rain": [
    {"gauge": "Tacloban Airport", "day": "2027-11-19", "rain_mm": 42},
    {"gauge": "Tacloban Airport", "day": "2027-11-20", "rain_mm": 188.4},
    {"gauge": "Tacloban Airport", "day": "2027-11-21", "rain_mm": 51},
    {"gauge": "Tacloban Airport", "day": "2027-11-22", "rain_mm": 3.2},
    {"gauge": "Ormoc Port", "day": "2027-11-19", "rain_mm": 20},
    {"gauge": "Ormoc Port", "day": "2027-11-21", "rain_mm": 96.5},
    {"gauge": "Ormoc Port", "day": "2027-11-22", "rain_mm": 31},
    {"gauge": "Kananga", "day": "2027-11-20", "rain_mm": 204},
    {"gauge": "Maasin City", "day": "2027-11-19", "rain_mm": 12},
    {"gauge": "Maasin City", "day": "2027-11-20", "rain_mm": 85},
    {"gauge": "Maasin City", "day": "2027-11-22", "rain_mm": 0},
    {"gauge": "Tacloban Airport", "day": "2027-12-04", "rain_mm": 190},
    {"gauge": "Tacloban Airport", "day": "2027-12-05", "rain_mm": 130},
    {"gauge": "Tacloban Airport", "day": "2027-12-06", "rain_mm": 130},
    {"gauge": "Ormoc Port", "day": "2027-12-05", "rain_mm": 40},
    {"gauge": "Ormoc Port", "day": "2027-12-06", "rain_mm": 12.5},
    {"gauge": "Maasin City", "day": "2027-12-05", "rain_mm": 18},
    {"gauge": "Maasin City", "day": "2027-12-06", "rain_mm": 0}
  ],
  "events": [
    {"id": "Amihan", "days": {"first": "2027-11-19", "last": "2027-11-22"}, "storms": ["Amihan"]},
    {"id": "December rains", "days": {"first": "2027-12-05", "last": "2027-12-06"}, "storms": []}
  ]
}
