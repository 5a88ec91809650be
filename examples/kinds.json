{
  "closing_depot": "south",
  "depots": { "south": {}, "north": {} },
  "positions": {
    "s1": { "depot": "south", "pay": 650, "kind": "driver" },
    "n-lead1": { "depot": "north", "pay": 720, "kind": "lead", "requires": ["first aid"] },
    "n-lead2": { "depot": "north", "pay": 720, "kind": "lead" },
    "n2": { "depot": "north", "pay": 680, "kind": "driver" },
    "n3": { "depot": "north", "pay": 650, "kind": "driver" },
    "n4": { "depot": "north", "pay": 520 }
  },
  "employees": {
    "ann": {
      "position": "s1", "service_date": "2004-03-01",
      "choices": [{ "depot": "north", "kind": "lead" }, { "depot": "north", "kind": "driver" }]
    },
    "bob": { "position": "n-lead2", "service_date": "2001-06-13", "choices": [] },
    "cho": { "position": "n2", "service_date": "2014-09-22", "choices": [] },
    "eva": {
      "position": "n3", "service_date": "2020-11-02",
      "choices": [{ "depot": "north", "kind": "driver" }, "n4"]
    }
  }
}
