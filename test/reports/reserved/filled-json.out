{
  "outcomes": {
    "ann": {
      "outcome": "moves",
      "from": "s1",
      "to": "n2",
      "pay": 650.00,
      "protected_pay": 0.00,
      "passed_over": [],
      "choice": {
        "depot": "north",
        "kind": "driver"
      }
    },
    "bob": {
      "outcome": "moves",
      "from": "s2",
      "to": "n1",
      "pay": 650.00,
      "protected_pay": 0.00,
      "passed_over": [],
      "choice": {
        "depot": "north",
        "kind": "driver"
      },
      "was_reserved": true
    }
  },
  "chains": [
    [
      "ann"
    ],
    [
      "bob"
    ]
  ]
}
