{
  "steps": 8,
  "districts": [
    {"name": "Polder", "start": 40, "target": 30, "limit": 60, "rain": [5, 20, 25]},
    {"name": "Boezem", "start": 80, "limit": 120, "sea_pump": 6}
  ],
  "pumps": [{"from": "Polder", "to": "Boezem", "rate": 8}],
  "crashes": [{"district": "Boezem", "at_tick": 75, "down_for": 15}]
}
