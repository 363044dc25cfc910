#!/bin/sh
# Uses the package from another project, as README.md says to, and then misuses it.
set -eu
package=$PWD
work=$(mktemp -d)
trap 'rm -rf "$work"' EXIT

cd "$work"
stet new app tool empty > /dev/null
cd app
rm -f src/*.tests
stet add "$package" dma/scatter > /dev/null
sed -n '/^```stet$/,/^```$/p' "$package/README.md" | grep -v '^```' > ../example

# These take a sed command, which makes a program out of README.md's examples. This one also takes
# anything that's printed after the first example's line.
expect_output() {
  sed "$1" ../example > src/main.stet
  output=$(stet run src/main.stet)
  [ "$output" = "[0x8000+3, 0x1008+10] hello, device${2:-}" ] || { echo "$1: printed $output"; exit 1; }
}

expect_error() {
  sed "$1" ../example > src/main.stet
  stet check > ../report 2>&1 || true
  grep -q "error: $2:" ../report || { echo "$1: expected $2"; cat ../report; exit 1; }
}

# Only Planner.new needs a grant.
expect_output 's/Planner(\(.*\))$/Planner.with_id(\1, 1)/'
echo '  may use Random' >> package.stet
expect_output ''

expect_output '0,/planner.release(plan)/s//&\
  write_to_disk(edit planner, edit memory, [Span { address: 0x10000, size: 66048 }])\
  send_packet(edit planner, edit memory, List.filled(20, Span { address: 0x1000, size: 8 }))/
  s/max_piece_size: 4096/max_piece_size: 65536/' '
write 128 sectors at 0: [0x10000+65536]
write 1 sectors at 128: [0x20000+512]
send [0x8000+160]'

expect_error '/planner.release(plan)/d' not-finished
expect_error '/planner.release(plan)/p' use-after-move
expect_error '/planner.release(plan)/i\  twin = copy planner' unmet-trait
expect_error '/var job = /a\  twin = copy job' unmet-trait
