{
  "panel": {
    "phase_count": 3,
    "columns": [
      [{"phase": "A"}, {"phase": "B"}, {"phase": "C"}, {"phase": "A", "accepts_tandem": true}],
      [{"phase": "A"}, {"phase": "B"}, {"phase": "C"}, {"phase": "A", "accepts_tandem": true}]
    ]
  },
  "installed": [
    {"breaker": {"name": "Lights", "loads": {"single": 900}}, "column": 1, "row": 1}
  ],
  "new": [
    {"name": "Welder", "loads": {"multipole": [2400, 2400]}},
    {"name": "Outlets", "loads": {"tandem": [720, 540]}},
    {"name": "Heater", "loads": {"single": 1500}},
    {"name": "Fan", "loads": {"single": 400}}
  ]
}
