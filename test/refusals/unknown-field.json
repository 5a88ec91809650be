{
  "closing_depot": "south",
  "depots": {"south": {"km_to": {"north": 30}}, "north": {}},
  "positions": {
    "s1": {"depot": "south", "pay": 650},
    "n1": {"depot": "north", "pay": 650}
  },
  "employees": {
    "ann": {"position": "s1", "service_date": "2001-01-01", "choices": ["n1"]},
    "bob": {"position": "n1", "service_date": "2020-01-01", "choices": [], "is_protectd": true}
  }
}
