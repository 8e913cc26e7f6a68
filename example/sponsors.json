[
  {"name": "Acme", "cap_cents": 10000, "offers": [{}]},
  {
    "name": "Borealis",
    "cap_cents": 6000,
    "offers": [
      {"regions": ["North"], "percent": 50},
      {
        "first_time_only": true,
        "from": "2027-03-01T20:00:00Z",
        "until": "2027-03-01T21:00:00Z",
        "percent": 200,
        "max_cents_per_gift": 4000
      }
    ]
  }
]
