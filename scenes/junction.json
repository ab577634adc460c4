{
  "seconds": 30,
  "warm_up": 20,
  "street": {
    "outline": [
      [0, 15], [19, 15], [23, 14], [24, 10], [24, 0], [40, 0], [40, 10], [41, 14], [45, 15], [64, 15],
      [64, 31], [45, 31], [41, 32], [40, 36], [40, 46], [24, 46], [24, 36], [23, 32], [19, 31], [0, 31]
    ],
    "islands": [[[31, 21], [33, 21], [34, 22], [34, 24], [33, 25], [31, 25], [30, 24], [30, 22]]],
    "gates": {
      "west": [[0, 15], [0, 31]],
      "north": [[24, 0], [40, 0]],
      "east": [[64, 15], [64, 31]],
      "south": [[24, 46], [40, 46]]
    }
  },
  "flows": [
    { "from": "west", "to": "east", "per_minute": 60 },
    { "from": "east", "to": "west", "per_minute": 60 },
    { "from": "north", "to": "south", "per_minute": 40, "speed": 4 },
    { "from": "south", "to": "north", "per_minute": 40, "speed": 4 },
    { "from": "south", "to": "east", "per_minute": 15, "speed": 4 },
    {
      "from": "west", "to": "north", "per_minute": 15, "speed": 4,
      "via": [[[32, 25], [32, 31]], [[34, 23], [40, 23]]]
    }
  ],
  "walkers": [
    { "name": "Lan", "path": [[1, 15, 33], [17, 16, 13], [25, 22, 8]] },
    { "name": "fruit seller", "radius": 0.5, "path": [[4, 49, 13], [28, 48, 33]] }
  ]
}
