{
  "zone": "Europe/London",
  "people": ["Ann", "Bo", "Cy", "Dee", "Eve"],
  "schedule": {
    "layers": [
      {
        "people": ["Dee", "Eve"], "starts": "2027-01-08 18:00", "turn": "1w",
        "only": [{"from": "Fri 18:00", "until": "Mon 09:00"}]
      },
      {"people": ["Ann", "Bo", "Cy"], "starts": "2027-01-04 09:00", "turn": "1w"}
    ],
    "swaps": [
      {"between": ["Cy", "Bo"], "during": {"from": "2027-03-23 18:00", "until": "2027-03-24 09:00"}}
    ],
    "absences": [
      {"person": "Eve", "during": {"from": "2027-03-27 00:00", "until": "2027-03-29 00:00"}},
      {"person": "Dee", "during": {"from": "2027-03-28 12:00", "until": "2027-03-28 18:00"}}
    ],
    "when_absent": "backup_only"
  },
  "pay": {
    "first": {"weekday": 2.00, "weekend": 3.00, "holiday": 5.00},
    "second": {"weekday": 0.50, "weekend": 0.75, "holiday": 1.25},
    "holidays": ["2027-03-26", "2027-03-29"]
  }
}
