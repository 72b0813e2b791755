{
  "timeline": [
    {"from": "2024-11-02T04:00:00.000Z", "until": "2024-11-02T12:45:00.000Z", "first": null, "second": null},
    {"from": "2024-11-02T12:45:00.000Z", "until": "2024-11-03T04:20:00.000Z", "first": "Ann", "second": "Bo"},
    {"from": "2024-11-03T04:20:00.000Z", "until": "2024-11-03T06:10:00.000Z", "first": null, "second": null},
    {"from": "2024-11-03T06:10:00.000Z", "until": "2024-11-03T13:45:00.000Z", "first": "Ann", "second": "Bo"},
    {"from": "2024-11-03T13:45:00.000Z", "until": "2024-11-04T13:45:00.000Z", "first": "Bo", "second": "Ann"},
    {"from": "2024-11-04T13:45:00.000Z", "until": "2024-11-05T05:00:00.000Z", "first": "Ann", "second": "Bo"}
  ],
  "uncovered": [
    {"from": "2024-11-02T04:00:00.000Z", "until": "2024-11-02T12:45:00.000Z", "reason": "no_rotation"},
    {"from": "2024-11-03T04:20:00.000Z", "until": "2024-11-03T06:10:00.000Z", "reason": "all_absent"}
  ],
  "people": [
    {
      "person": "Ann",
      "seconds_first": {"weekday": 54900, "weekend": 54900, "holiday": 28500},
      "seconds_second": {"weekday": 31500, "weekend": 0, "holiday": 54900},
      "pay": 139.27,
      "holiday_share": {"first": 31.7, "second": 61.0}
    },
    {
      "person": "Bo",
      "seconds_first": {"weekday": 31500, "weekend": 0, "holiday": 54900},
      "seconds_second": {"weekday": 54900, "weekend": 54900, "holiday": 28500},
      "pay": 122.71,
      "holiday_share": {"first": 61.0, "second": 31.7}
    }
  ]
}
