{
  "closing_depot": "south",
  "depots": {"south": {"km_to": {"north": 30, "east": 80}}, "north": {"km_to": {"east": 50}}, "east": {}},
  "positions": {
    "s1": {"depot": "south", "pay": 650},
    "s2": {"depot": "south", "pay": 650},
    "n1": {"depot": "north", "pay": 700, "kind": "driver", "is_reserved": true},
    "n2": {"depot": "north", "pay": 650, "kind": "driver"},
    "n3": {"depot": "north", "pay": 680, "kind": "driver"}
  },
  "employees": {
    "ann": {"position": "s1", "service_date": "2001-01-01", "choices": [{"depot": "north", "kind": "driver"}]},
    "bob": {"position": "s2", "service_date": "2002-01-01", "choices": [{"depot": "north", "kind": "driver"}]}
  }
}
