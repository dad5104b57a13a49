{
  "period": {"from": "2027-08-02", "to": "2027-08-13"},
  "peak_weeks": [{"from": "2027-08-02", "to": "2027-08-06"}],
  "cover": [{"skill": "nurse", "minimum": 1}],
  "people": [
    {"name": "Ann", "skills": ["nurse"], "balance": 20, "peak_years": [2026]},
    {"name": "Bo", "skills": ["nurse"], "balance": 20, "peak_years": [2024]}
  ],
  "requests": [
    {"who": ["Ann"], "dates": {"from": "2027-08-02", "to": "2027-08-06"},
     "fallbacks": [{"from": "2027-08-09", "to": "2027-08-13"}]},
    {"who": ["Bo"], "dates": {"from": "2027-08-02", "to": "2027-08-06"}}
  ]
}
