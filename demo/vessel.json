{
  "measurements": [
    {"name": "heading", "scale": "compass", "tolerance": 2},
    {"name": "depth", "scale": "linear", "tolerance": 1.5},
    {"name": "tension", "scale": "linear", "tolerance": 50}
  ]
}
