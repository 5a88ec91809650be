{
  "closing_depot": "south",
  "depots": {"south": {"km_to": {"north": 30}}, "north": {}},
  "positions": {
    "s1": {"depot": "south", "pay": 650},
    "s2": {"depot": "south", "pay": 650},
    "n1": {"depot": "north", "pay": 700, "kind": "driver"},
    "n2": {"depot": "north", "pay": 650, "kind": "driver"},
    "n3": {"depot": "north", "pay": 600, "kind": "driver"},
    "n4": {"depot": "north", "pay": 650, "kind": "driver", "requires": ["hazmat"]},
    "n5": {"depot": "north", "pay": 650, "kind": "driver"}
  },
  "employees": {
    "ann": {"position": "s1", "service_date": "2001-01-01", "choices": [{"depot": "north", "kind": "driver"}]},
    "bob": {"position": "s2", "service_date": "2002-01-01", "choices": [{"depot": "north", "kind": "driver"}]},
    "cho": {"position": "n1", "service_date": "2010-01-01", "choices": [{"depot": "north", "kind": "driver"}]},
    "dev": {"position": "n2", "service_date": "2015-01-01", "choices": [{"depot": "north", "kind": "driver"}], "qualifications": ["hazmat"]},
    "eva": {"position": "n3", "service_date": "2018-01-01", "choices": [{"depot": "north", "kind": "driver"}]},
    "fay": {"position": "n4", "service_date": "2021-01-01", "choices": [{"depot": "north", "kind": "driver"}], "qualifications": ["hazmat"]},
    "gus": {"position": "n5", "service_date": "2024-01-01", "choices": [], "is_protected": true}
  }
}
