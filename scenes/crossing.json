{
  "seconds": 24,
  "warm_up": 15,
  "street": {
    "outline": [[0, 0], [56, 0], [56, 9], [56, 18], [0, 18], [0, 9]],
    "gates": {
      "west": [[0, 9], [0, 18]],
      "east": [[56, 0], [56, 9]],
      "west-out": [[0, 0], [0, 9]],
      "east-out": [[56, 9], [56, 18]]
    }
  },
  "flows": [
    { "from": "west", "to": "east-out", "per_minute": 150 },
    { "from": "east", "to": "west-out", "per_minute": 150 }
  ],
  "walkers": [
    { "name": "Lan", "path": [[1, 27, 20], [11, 28, 9], [12, 28, 9], [22, 29, -2]] }
  ]
}
