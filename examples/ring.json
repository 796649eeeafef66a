{
  "steps": 20,
  "districts": [
    {"name": "Purmer", "start": 30, "target": 20, "limit": 45, "rain": [5, 12, 20, 16, 8, 3]},
    {"name": "Wormer", "start": 20, "target": 20, "limit": 40, "rain": [0, 0, 4, 10, 18, 14, 6]},
    {"name": "Wijdewormer", "start": 25, "target": 15, "limit": 50, "sea_pump": 3}
  ],
  "pumps": [
    {"from": "Purmer", "to": "Wormer", "rate": 8},
    {"from": "Wormer", "to": "Wijdewormer", "rate": 10},
    {"from": "Wijdewormer", "to": "Purmer", "rate": 4}
  ],
  "timing": {"steps_per_checkpoint": 6, "ticks_per_save": 8},
  "network": {"loss_percent": 35, "duplicate_percent": 25, "max_delay": 6},
  "crashes": [
    {"district": "Wormer", "at_tick": 118, "down_for": 20},
    {"district": "Purmer", "at_tick": 125, "down_for": 10},
    {"district": "Wormer", "at_tick": 160, "down_for": 5}
  ]
}
