{
  "closing_depot": "south",
  "depots": {"south": {}, "east": {}},
  "positions": {
    "s1": {"depot": "south", "pay": 650},
    "e1": {"depot": "east", "pay": 650, "kind": "driver"}
  },
  "employees": {
    "ann": {"position": "s1", "service_date": "2001-01-01", "choices": [{"depot": "east", "kind": "driver"}], "travel_limit_km": 40}
  }
}
