{
  "closing_depot": "south",
  "depots": {"south": {"km_to": {"north": 30}}, "north": {}},
  "positions": {
    "s1": {"depot": "south", "pay": 650},
    "n1": {"depot": "north", "pay": 650, "requires": ["van"]},
    "n2": {"depot": "north", "pay": 900}
  },
  "employees": {
    "bob": {"position": "n1", "service_date": "2020-01-01", "choices": ["n2"]}
  }
}
