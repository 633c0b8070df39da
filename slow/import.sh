#!/bin/sh
# Adds the package to new programs, and proves them as a user would. Run it from the package's top.
#
# A user's proof redoes the parts of ours that it relies on, without proofs/found/ and for just the
# calls that it makes. So it can fail where the package's own passes. It takes a few minutes.
set -eu

package=$PWD
work=$(mktemp -d)
trap 'rm -rf "$work"' EXIT
cd "$work"
stet new . tool empty
rm -f src/*.tests

# The only thing that a user should be told of is the explicit panic in search/levels.stet.
stet add "$package" dams/lagged_gauge >added.txt 2>&1 || { cat added.txt; exit 1; }
if grep -e 'unproved guard' -e 'may not terminate' added.txt; then exit 1; fi

# README.md's example has to build, and print just what README.md shows.
fenced() { sed -n "/^\`\`\`$1\$/,/^\`\`\`\$/p" "$package/README.md" | grep -v '^```'; }
fenced stet >src/main.stet
fenced text >shown.txt
stet prove
stet build
tmp/main >printed.txt
diff shown.txt printed.txt
stet run >printed.txt
diff shown.txt printed.txt

for call in \
  'compress(lagged_gauge.Series { start: Moment.epoch(), interval: 1h, gauges: [] })' \
  'decompress([])' 'read_gauge([], "toe")' 'describe("")' 'dependencies("", "toe")'
do
  printf 'import dams/lagged_gauge\n\nfn main() { _ = lagged_gauge.%s }\n' "$call" >src/main.stet
  stet prove
done
