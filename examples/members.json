[
  {"name": "Luz", "cover": {"market": "Tacloban", "amount": 10000, "starts": "2027-06-01", "payments": []}},
  {"name": "Ben", "cover": {"market": "Ormoc", "amount": 7500.50, "starts": "2027-06-01", "payments": [
    {"event": "August monsoon", "days": {"first": "2027-08-09", "last": "2027-08-14"}, "amount": 5625.37}
  ]}},
  {"name": "Cora", "cover": {"market": "Maasin", "amount": 5000, "starts": "2027-06-01", "payments": []}},
  {"name": "Dodong", "cover": {"market": "Tacloban", "amount": 10000, "starts": "2027-11-17", "payments": []}}
]
