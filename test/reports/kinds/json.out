{
  "outcomes": {
    "ann": {
      "outcome": "moves",
      "from": "s1",
      "to": "n1",
      "displaces": "cho",
      "pay": 655.50,
      "protected_pay": 64.50,
      "passed_over": [
        {
          "position": "l1",
          "reason": {
            "holder_protected": "bob"
          },
          "choice": {
            "depot": "north",
            "kind": "lead"
          }
        }
      ],
      "choice": {
        "depot": "north",
        "kind": "driver"
      }
    },
    "dev": {
      "outcome": "stays",
      "position": "n2"
    },
    "bob": {
      "outcome": "stays",
      "position": "l1"
    },
    "cho": {
      "outcome": "no_job",
      "from": "n1",
      "displaced_by": "ann",
      "passed_over": [
        {
          "position": "n2",
          "reason": {
            "holder_not_junior": "dev"
          },
          "choice": {
            "depot": "north",
            "kind": "driver"
          }
        }
      ]
    }
  },
  "chains": [
    [
      "ann",
      "cho"
    ]
  ]
}
