#!/bin/sh
# Uses the package from another project, as README.md says to, and then misuses it.
set -eu
package=$PWD
work=$(mktemp -d)
trap 'rm -rf "$work"' EXIT

cd "$work"
stet new app tool empty > /dev/null
cd app
rm -f src/*.tests
stet add "$package" dma/scatter > /dev/null

# README.md's nth example goes to ../n.stet, and the output that's shown for it to ../n.text.
awk '
  /^```stet$/ { count++ }
  /^```/ { kind = substr($0, 4); next }
  kind != "" { print > ("../" count "." kind) }
' "$package/README.md"
request=1
job=2

# These take an example's number, and a sed command that changes it.
expect_output() {
  sed "$2" "../$1.stet" > src/main.stet
  stet run src/main.stet > ../output
  diff "../$1.text" ../output || { echo "example $1 doesn't print what README.md shows"; exit 1; }
}

expect_error() {
  sed "$2" "../$1.stet" > src/main.stet
  stet check > ../report 2>&1 || true
  grep -q "error: $3:" ../report || { echo "$2: expected $3"; cat ../report; exit 1; }
}

# Only Planner.new needs a grant.
expect_output $request 's/Planner(\(.*\))$/Planner.with_id(\1, 1)/'
echo '  may use Random' >> package.stet
for example in ../*.stet; do
  expect_output "$(basename "$example" .stet)" ''
done

expect_error $request '/planner.release(plan)/d' not-finished
expect_error $request '/planner.release(plan)/p' use-after-move
expect_error $request '/planner.release(plan)/i\  twin = copy planner' unmet-trait
expect_error $job '/var job = /a\  twin = copy job' unmet-trait
