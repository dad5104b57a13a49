// Plans in which the same leave is entered twice.
import ./due_in { report_on }

test "a request that's left in beside its promise is rejected" {
  text = report_on([
    `{"period": {"from": "2027-08-02", "to": "2027-08-27"},`,
    ` "peak_weeks": [{"from": "2027-08-02", "to": "2027-08-06"}],`,
    ` "cover": [{"skill": "nurse", "minimum": 1}],`,
    ` "people": [`,
    `  {"name": "Ann", "skills": ["nurse"], "balance": 10, "peak_years": [2020]},`,
    `  {"name": "Bo", "skills": ["nurse"], "balance": 20, "peak_years": [2026]}],`,
    ` "requests": [`,
    `  {"who": ["Ann"], "dates": {"from": "2027-08-02", "to": "2027-08-06"},`,
    `   "fallbacks": [{"from": "2027-08-16", "to": "2027-08-20"}]},`,
    `  {"who": ["Ann"], "dates": {"from": "2027-08-02", "to": "2027-08-10"}, "promised": true}]}`,
  ])

  expect text == "rejected: 2027-08-02 to 2027-08-06 is asked for, but is already promised to Ann"
}

test "a linked request that both partners hand in is rejected" {
  text = report_on([
    `{"period": {"from": "2027-08-02", "to": "2027-08-27"},`,
    ` "peak_weeks": [{"from": "2027-08-02", "to": "2027-08-06"}],`,
    ` "cover": [{"skill": "nurse", "minimum": 1}],`,
    ` "people": [`,
    `  {"name": "Ann", "skills": ["nurse"], "balance": 20, "peak_years": [2020]},`,
    `  {"name": "Bo", "skills": [], "balance": 20, "peak_years": [2021]},`,
    `  {"name": "Cy", "skills": ["nurse"], "balance": 20, "peak_years": [2026]}],`,
    ` "requests": [`,
    `  {"who": ["Ann", "Bo"], "dates": {"from": "2027-08-02", "to": "2027-08-06"},`,
    `   "fallbacks": [{"from": "2027-08-16", "to": "2027-08-20"}]},`,
    `  {"who": ["Bo", "Ann"], "dates": {"from": "2027-08-02", "to": "2027-08-08"}, "rank": 2,`,
    `   "fallbacks": [{"from": "2027-08-16", "to": "2027-08-20"}]}]}`,
  ])

  expect text == "rejected: 2027-08-02 to 2027-08-06 is entered twice for Bo and Ann"
}
