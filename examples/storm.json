{
  "steps": 12,
  "districts": [
    {"name": "Beemster", "start": 40, "target": 40, "limit": 70,
     "rain": [2, 6, 14, 22, 25, 18, 9, 4, 1]},
    {"name": "Schermer", "start": 55, "target": 50, "limit": 90,
     "rain": [0, 3, 9, 17, 24, 26, 15, 8, 3, 1]},
    {"name": "Boezem", "start": 100, "target": 100, "limit": 140, "sea_pump": 14,
     "rain": [0, 0, 2, 4, 6, 7, 5, 2]}
  ],
  "pumps": [
    {"from": "Beemster", "to": "Schermer", "rate": 9},
    {"from": "Schermer", "to": "Boezem", "rate": 18}
  ],
  "network": {"seed": 1, "loss_percent": 20, "duplicate_percent": 10, "max_delay": 4},
  "crashes": [{"district": "Schermer", "at_tick": 95, "down_for": 30}]
}
