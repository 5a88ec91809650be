{
  "closing_depot": "south",
  "depots": {"south": {"km_to": {"north": 30, "east": 80}}, "north": {"km_to": {"east": 50}}, "east": {}},
  "positions": {
    "s1": {"depot": "south", "pay": 650},
    "n1": {"depot": "north", "pay": 640, "kind": "driver", "is_reserved": true},
    "n9": {"depot": "north", "pay": 660, "kind": "driver", "is_reserved": true},
    "n10": {"depot": "north", "pay": 660, "kind": "driver", "is_reserved": true},
    "n4": {"depot": "north", "pay": 720, "kind": "driver", "requires": ["hazmat"], "is_reserved": true},
    "n5": {"depot": "north", "pay": 700, "kind": "driver"},
    "e1": {"depot": "east", "pay": 650, "kind": "driver"}
  },
  "employees": {
    "ann": {"position": "s1", "service_date": "2001-01-01", "choices": [{"depot": "north", "kind": "driver"}, {"depot": "east", "kind": "driver"}]},
    "eva": {"position": "n5", "service_date": "2020-01-01", "choices": []}
  }
}
