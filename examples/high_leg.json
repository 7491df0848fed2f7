{
  "panel": {
    "phase_count": 3,
    "columns": [
      [{"phase": "A"}, {"phase": "B"}, {"phase": "C"}, {"phase": "A"}],
      [{"phase": "A", "blocked": true}, {"phase": "B"}, {"phase": "C"}, {"phase": "A"}]
    ]
  },
  "new": [
    {"name": "Saw", "loads": {"multipole": [1800, 1800]}, "only": {"columns": [2]}},
    {"name": "Outlets", "loads": {"single": 900}, "only": {"phases": ["A", "C"], "rows": [1, 2]}},
    {"name": "Lights", "loads": {"single": 700}, "only": {"phases": ["A", "C"]}}
  ]
}
