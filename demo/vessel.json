{
  "measurements": [
    {"name": "heading", "scale": "compass", "tolerance": 2, "movement": 0.2},
    {"name": "depth", "scale": "linear", "tolerance": 1.5, "movement": 0.2},
    {"name": "tension", "scale": "linear", "tolerance": 50, "movement": 5}
  ]
}
