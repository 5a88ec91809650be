{
  "closing_depot": "south",
  "depots": {"south": {}, "north": {}},
  "positions": {
    "s1": {"depot": "south", "pay": 1.200e3, "kind": null},
    "n1": {"depot": "north", "pay": 650, "requires": ["van\t"]},
    "n2": {"depot": "north", "pay": 950}
  },
  "employees": {
    "ann": {"position": "s1", "service_date": "2001-01-01", "choices": ["n1", "n2"], "qualifications": ["van"], "travel_limit_km": null}
  }
}
