{
  "zone": "Europe/London",
  "people": ["Ann", "Bo", "Cy", "Dee", "Eve", "Flo"],
  "schedule": {
    "layers": [
      {"people": ["Ann", "Bo", "Cy", "Dee", "Eve", "Flo"], "starts": "2027-01-04 09:00", "turn": "1w"}
    ],
    "absences": [
      {"person": "Cy", "during": {"from": "2027-01-18 09:00", "until": "2027-01-25 09:00"}},
      {"person": "Flo", "during": {"from": "2027-01-24 00:00", "until": "2027-01-26 00:00"}}
    ],
    "when_absent": "next_in_rotation"
  },
  "pay": {
    "first": {"weekday": 2.00, "weekend": 3.00, "holiday": 5.00},
    "second": {"weekday": 0.50, "weekend": 0.75, "holiday": 1.25},
    "holidays": ["2027-03-26", "2027-03-29"]
  }
}
