{
  "zone": "America/Havana",
  "people": ["Ann", "Bo"],
  "schedule": {
    "layers": [{"people": ["Ann", "Bo"], "starts": "2024-11-02 08:45", "turn": "1d"}],
    "absences": [
      {"person": "Ann", "during": {"from": "2024-11-03 00:20", "until": "2024-11-03 01:10"}},
      {"person": "Bo", "during": {"from": "2024-11-03 00:20", "until": "2024-11-03 01:10"}}
    ],
    "when_absent": "next_in_rotation"
  },
  "pay": {
    "first": {"weekday": 2.00, "weekend": 3.00, "holiday": 5.00},
    "second": {"weekday": 0.50, "weekend": 0.75, "holiday": 1.25},
    "holidays": ["2024-11-03"]
  }
}
