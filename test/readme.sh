#!/bin/sh
# Follows README.md in a new project, and checks that its two programs print what it says.
set -eu

package=$PWD
work=$(mktemp -d)
trap 'rm -rf "$work"' EXIT

# Prints the block of README.md that has this text in it.
block_with() {
  awk -v wanted="$1" '
    /^```./ { block = ""; next }
    /^```$/ { if (index(block, wanted)) { printf "%s", block; found = 1; exit } }
    { block = block $0 "\n" }
    END { exit !found }
  ' "$package/README.md"
}

cd "$work"
stet new coin tool empty
cd coin
stet add "$package" local/simfit

block_with "fit.run(distance_of)" > src/main.stet
stet build -o "$work/first"
"$work/first" > "$work/printed"
block_with "bias: 0.53 to 0.71" | diff - "$work/printed"

block_with "fn restore_or_start" > src/main.stet
permission=$(block_with "limits src/main.stet" | tail -n 1)
awk -v line="$permission" '{ print } /may run nothing/ { print line }' package.stet > "$work/allowed"
mv "$work/allowed" package.stet
stet build -o "$work/saving"

mkdir "$work/empty"
cd "$work/empty"
for _ in 1 2 3 4 5; do "$work/saving"; done > "$work/printed"
diff - "$work/printed" <<END
Stopped because the budget ran out.
Stopped because the budget ran out.
Stopped because the budget ran out.
Stopped because the target tolerance was reached.
Stopped because the target tolerance was reached.
END
