{
  "style": "Polo P-204",
  "sizes": ["S", "M", "L", "XL"],
  "base_size": "M",
  "criteria": { "sewing_variation": "1/8", "step_tolerance": "3/8", "max_adjustment": "1" },
  "points": [
    {
      "name": "Chest",
      "basis": "flat",
      "unwashed": { "base": "20 1/2", "increases": ["1", "1", "1 1/2"], "plus": "1/2", "minus": "1/4" },
      "washed": { "base": "20", "increases": ["1", "1", "1 1/2"], "plus": "1/2", "minus": "1/4" },
      "max_shrinkage_percent": 4
    },
    {
      "name": "Body length",
      "basis": "straight",
      "unwashed": { "base": "28", "increases": ["3/4"], "plus": "1/2", "minus": "3/8" },
      "max_shrinkage_percent": 5
    }
  ]
}
