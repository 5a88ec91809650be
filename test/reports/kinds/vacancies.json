{
  "closing_depot": "south",
  "depots": {"south": {"km_to": {"north": 30}}, "north": {}},
  "positions": {
    "s1": {"depot": "south", "pay": 660, "kind": "driver"},
    "s2": {"depot": "south", "pay": 660, "kind": "driver"},
    "s3": {"depot": "south", "pay": 660, "kind": "driver"},
    "s4": {"depot": "south", "pay": 660, "kind": "driver"},
    "n9": {"depot": "north", "pay": 650, "kind": "driver"},
    "n10": {"depot": "north", "pay": 650, "kind": "driver"},
    "n2": {"depot": "north", "pay": 680, "kind": "driver"},
    "n1": {"depot": "north", "pay": 700, "kind": "driver", "requires": ["hazmat"]},
    "n5": {"depot": "north", "pay": 650, "kind": "driver"}
  },
  "employees": {
    "ann": {"position": "s1", "service_date": "2001-01-01", "choices": [{"depot": "north", "kind": "driver"}]},
    "bob": {"position": "s2", "service_date": "2002-01-01", "choices": [{"depot": "north", "kind": "driver"}]},
    "cho": {"position": "s3", "service_date": "2003-01-01", "choices": [{"depot": "north", "kind": "driver"}]},
    "dev": {"position": "s4", "service_date": "2004-01-01", "choices": [{"depot": "north", "kind": "driver"}]},
    "eva": {"position": "n5", "service_date": "2020-01-01", "choices": [{"depot": "north", "kind": "driver"}], "qualifications": ["hazmat"]}
  }
}
