{
  "steps": 16,
  "districts": [
    {"name": "Polder", "start": 40, "target": 30, "limit": 60, "rain": [10, 10, 10, 10, 15, 15, 4]},
    {"name": "Town", "start": 10, "target": 10, "limit": 15, "rain": [0, 2, 3, 6, 6, 2]},
    {"name": "Boezem", "start": 100, "target": 90, "limit": 120, "sea_pump": 7,
     "pump_stop": {"stop_at": 110, "resume_at": 100}}
  ],
  "pumps": [
    {"from": "Polder", "to": "Boezem", "rate": 10},
    {"from": "Town", "to": "Boezem", "rate": 4, "exempt": true}
  ],
  "network": {"loss_percent": 20, "duplicate_percent": 10, "max_delay": 4},
  "crashes": [
    {"district": "Boezem", "at_tick": 75, "down_for": 30},
    {"district": "Polder", "at_tick": 135, "down_for": 15}
  ]
}
