{
  "name": "Cottage",
  "standard": {
    "rooms": {
      "hall": {"name": "Hall", "floor": 0},
      "kitchen": {"name": "Kitchen", "floor": 0}
    },
    "circuits": {
      "lights": {"name": "Lighting", "amps": 6},
      "power": {"name": "Kitchen power", "amps": 20}
    },
    "points": {
      "pendant": {
        "kind": "light", "fitting": "Pendant", "circuit": "lights",
        "at": {"room": "hall", "side": "left", "side_mm": 900, "front_mm": 1500, "height_mm": 2400}
      },
      "door-switch": {
        "kind": "switch", "fitting": "One-gang", "circuit": "lights",
        "at": {"room": "hall", "side": "left", "side_mm": 150, "front_mm": 0, "height_mm": 1200}
      },
      "kettle": {
        "kind": "outlet", "fitting": "Double", "circuit": "power",
        "at": {"room": "kitchen", "side": "right", "side_mm": 0, "front_mm": 800, "height_mm": 1100}
      }
    },
    "links": [{"switch": "door-switch", "light": "pendant"}]
  }
}
