#!/bin/sh
# Checks that README.md's first plan, and its library example, run as they're shown.
set -eu
project=$(cd "$(dirname "$0")/.." && pwd)

# Prints the README's fenced block in this language.
block() {
  sed -n "/^\`\`\`$1\$/,/^\`\`\`\$/p" "$project/README.md" | sed '1d;$d'
}

block json > plan.json
block text > report.txt
diff "$project/examples/first.json" plan.json
block sh | grep -qx 'tmp/main examples/first.json'
"$PROGRAM" plan.json | diff report.txt -

stet new user tool empty
cd user
stet add "$project" team/vacation_rounds
cp ../plan.json src/
block stet > src/example.stet
cat > src/main.stet <<'END'
import ./example

const plan: Str = embed "plan.json"

fn main() { Console.print(example.settle_json(plan).trim_end()) }
END

stet run src/main.stet > out
diff ../report.txt out
