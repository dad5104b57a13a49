{
  "period": {"from": "2027-07-01", "to": "2027-08-31"},
  "holidays": ["2027-08-30"],
  "peak_weeks": [{"from": "2027-08-02", "to": "2027-08-13"}],
  "cover": [
    {"skill": "nurse", "minimum": 2},
    {"skill": "nurse", "minimum": 3, "weekdays": ["mon"], "dates": {"from": "2027-08-16", "to": "2027-08-31"}},
    {"skill": "reception", "minimum": 1}
  ],
  "people": [
    {"name": "Ann", "skills": ["nurse"], "balance": 15, "peak_years": [2026, 2024]},
    {"name": "Bo", "skills": ["nurse"], "balance": 12, "peak_years": [2023]},
    {"name": "Cy", "skills": ["nurse"], "balance": 20, "peak_years": [2025]},
    {"name": "Di", "skills": ["nurse", "reception"], "balance": 10, "joined": 2025},
    {"name": "Ed", "skills": ["reception"], "balance": 15, "peak_years": [2026]},
    {"name": "Flo", "skills": ["reception"], "balance": 12, "peak_years": [2023]}
  ],
  "requests": [
    {"who": ["Ann"], "dates": {"from": "2027-08-02", "to": "2027-08-13"},
     "fallbacks": [{"from": "2027-08-16", "to": "2027-08-27"}]},
    {"who": ["Bo", "Flo"], "dates": {"from": "2027-08-02", "to": "2027-08-13"}},
    {"who": ["Cy"], "dates": {"from": "2027-08-02", "to": "2027-08-13"}, "shortest": 4},
    {"who": ["Di"], "dates": {"from": "2027-08-09", "to": "2027-08-13"}},
    {"who": ["Ed"], "dates": {"from": "2027-08-02", "to": "2027-08-13"}},
    {"who": ["Ed"], "rank": 2, "dates": {"from": "2027-08-16", "to": "2027-08-20"}},
    {"who": ["Di"], "rank": 2, "dates": {"from": "2027-08-23", "to": "2027-08-31"}}
  ]
}
