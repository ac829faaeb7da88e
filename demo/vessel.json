{
  "measurements": [
    {"name": "heading", "scale": "compass"},
    {"name": "depth", "scale": "linear"},
    {"name": "tension", "scale": "linear"}
  ]
}
