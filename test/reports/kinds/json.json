{
  "closing_depot": "south",
  "depots": {"south": {"km_to": {"north": 30}}, "north": {}},
  "positions": {
    "s1": {"depot": "south", "pay": 720},
    "l1": {"depot": "north", "pay": 720, "kind": "lead"},
    "n1": {"depot": "north", "pay": 655.5, "kind": "driver"},
    "n2": {"depot": "north", "pay": 655.5, "kind": "driver"}
  },
  "employees": {
    "ann": {"position": "s1", "service_date": "2004-03-01", "choices": [{"depot": "north", "kind": "lead"}, {"depot": "north", "kind": "driver"}]},
    "bob": {"position": "l1", "service_date": "2016-01-04", "choices": [], "is_protected": true},
    "cho": {"position": "n1", "service_date": "2020-11-02", "choices": [{"depot": "north", "kind": "driver"}]},
    "dev": {"position": "n2", "service_date": "2011-06-13", "choices": []}
  }
}
