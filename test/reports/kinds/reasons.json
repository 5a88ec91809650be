{
  "closing_depot": "south",
  "depots": {"south": {}, "north": {"km_to": {"east": 60}}, "east": {}},
  "positions": {
    "s1": {"depot": "south", "pay": 650, "kind": "driver"},
    "n1": {"depot": "north", "pay": 650, "kind": "driver"},
    "n9": {"depot": "north", "pay": 560, "kind": "loader", "requires": ["fork"]},
    "n10": {"depot": "north", "pay": 560, "kind": "loader", "requires": ["crane", "fork"]},
    "e1": {"depot": "east", "pay": 650, "kind": "driver", "requires": ["hazmat"]},
    "e2": {"depot": "east", "pay": 650, "kind": "driver"},
    "l1": {"depot": "north", "pay": 760, "kind": "lead"},
    "l2": {"depot": "north", "pay": 760, "kind": "lead"},
    "p1": {"depot": "north", "pay": 520, "kind": "picker"},
    "p2": {"depot": "north", "pay": 520, "kind": "picker"},
    "p3": {"depot": "north", "pay": 520, "kind": "picker"}
  },
  "employees": {
    "ann": {"position": "s1", "service_date": "2001-01-01", "choices": ["n1"]},
    "bob": {"position": "n1", "service_date": "2010-01-01", "choices": [{"depot": "south", "kind": "driver"}, {"depot": "north", "kind": "loader"}, {"depot": "east", "kind": "driver"}, {"depot": "north", "kind": "lead"}, {"depot": "north", "kind": "picker"}], "travel_limit_km": 40},
    "cho": {"position": "l1", "service_date": "2005-01-01", "choices": [], "is_protected": true},
    "dev": {"position": "l2", "service_date": "2019-01-01", "choices": [], "is_protected": true},
    "eva": {"position": "p1", "service_date": "2003-01-01", "choices": []},
    "fay": {"position": "p2", "service_date": "2010-01-01", "choices": []},
    "gus": {"position": "p3", "service_date": "2022-01-01", "choices": [], "is_protected": true}
  }
}
