#!/bin/sh
# Settles a whole year for far more people than any one team has. Each has five requests.
set -eu
people=${PEOPLE:-1000}

awk -v people="$people" '
function dates(month, day) {
  return sprintf("{\"from\": \"2027-%02d-%02d\", \"to\": \"2027-%02d-%02d\"}", month, day, month, day + 11)
}
# Everyone asks for the peak weeks at rank 1, and may not ask for just those again.
function other_dates(month, day) {
  return dates(month, month == 8 && day <= 2 ? 3 : day)
}
BEGIN {
  print "{\"period\": {\"from\": \"2027-01-01\", \"to\": \"2027-12-31\"},"
  print "\"peak_weeks\": [" dates(8, 2) "], \"cover\": ["
  for (skill = 0; skill < 20; skill++)
    printf "%s{\"skill\": \"s%d\", \"minimum\": %d}\n", skill ? "," : "", skill, people / 10 * 0.85
  print "], \"people\": ["
  for (p = 0; p < people; p++)
    printf "%s{\"name\": \"P%d\", \"skills\": [\"s%d\", \"s%d\"], \"balance\": 35, \"peak_years\": [%d]}\n",
      p ? "," : "", p, p % 10, 10 + int(p / 10) % 10, 2020 + p % 7
  print "], \"requests\": ["
  for (p = 0; p < people; p++)
    for (rank = 1; rank <= 5; rank++)
      printf "%s{\"who\": [\"P%d\"%s], \"rank\": %d, \"dates\": %s, \"fallbacks\": [%s], \"shortest\": 5}\n",
        (p || rank > 1) ? "," : "", p, p % 20 == 1 ? ", \"P" (p - 1) "\"" : "", rank,
        rank == 1 ? dates(8, 2) : other_dates(1 + (p + rank) % 12, 1 + p % 17),
        dates(1 + (p * 7 + rank * 5) % 12, 1 + (p + rank) % 17)
  print "]}"
}' > plan.json

"$PROGRAM" plan.json > out

test "$(grep -c ', rank [1-5]: ' out)" = $((people * 5))
for answer in 'granted 2 Aug' 'granted a fallback' 'granted a shorter break' refused; do
  grep -q ": $answer" out || { echo "no request was $answer"; exit 1; }
done

if grep -E ' -[0-9]' out; then
  echo "some cover or some balance is below zero"
  exit 1
fi

# The same plan, where every third person is a part-timer, and every seventh is absent for a week.
awk '/"name"/ {
  person++
  if (person % 3 == 0) sub(/"balance"/, "\"works\": [\"mon\", \"tue\", \"wed\"], &")
  if (person % 7 == 0) sub(/"balance"/, "\"away\": [{\"from\": \"2027-08-09\", \"to\": \"2027-08-13\"}], &")
} { print }' plan.json > patchy.json

"$PROGRAM" patchy.json > out

test "$(grep -c ', rank [1-5]: ' out)" = $((people * 5))
test "$(head -n 1 out)" = 'Short before any leave'
grep -q ': granted' out

if sed -n '/^Name  /,$p' out | grep -E ' -[0-9]'; then
  echo "some balance is below zero"
  exit 1
fi

# The first plan again, where everyone's last request is a promise.
sed '/"rank": 5/s/"fallbacks".*/"promised": true}/' plan.json > promised.json

"$PROGRAM" promised.json > out

test "$(grep -c ', rank [1-4]: ' out)" = $((people * 4))
test "$(sed -n '/^Promised$/,/^$/p' out | grep -c '^  P')" = "$people"
grep -q '^  P0: granted' out

if grep -E ' -[0-9]' out; then
  echo "with promises, some cover or some balance is below zero"
  exit 1
fi
