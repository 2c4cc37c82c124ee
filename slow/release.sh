#!/bin/sh
# Releases programs that import the package, as a user would. Each release proves the package's
# claims again, without proofs/found, and can miss one that the package's own `stet prove` finds.
set -eu

package=$(cd "$(dirname "$0")/.." && pwd)
work=$(mktemp -d)
trap 'rm -rf "$work"' EXIT

# Prints README.md's block of output with this number, or with `code`, the example just before it.
readme() {
  awk -v part="$1" -v wanted="$2" '
    /^```./ { kind = substr($0, 4); block = ""; next }
    /^```$/ && kind == "stet" { code = block }
    /^```$/ && kind == "text" && ++count == wanted { printf "%s", part == "code" ? code : block }
    { block = block $0 "\n" }
  ' "$package/README.md"
}

# Releases standard input as a new project's main file, and runs it. Its output goes in NAME.out.
release() {
  echo "Releasing $1"
  stet new "$work/$1" tool empty > /dev/null
  cat > "$work/$1/src/main.stet"
  (cd "$work/$1" && stet add "$package" policy/editions > /dev/null && stet release --fresh)
  "$work/$1/out/main" > "$work/$1.out"
}

readme code 1 | release price
readme output 1 | diff - "$work/price.out"

readme code 2 | release permit
readme output 2 | diff - "$work/permit.out"

# What's proved depends on what a program calls, so each other call takes the place of `decide`.
release_calling() {
  readme code 1 | sed "s/rulebook\.decide(.*)) {/rulebook.$1($2) {/" | release "$1"
  test "$(head -n 1 "$work/$1.out")" = "$3"
}

release_calling timelines 'history' 'price'
release_calling still_relying 'Map.of_pairs([("Ann", copy history)]), date("2026-01-01")' \
  'Ann relies on v1 of price, due to sunset on 2027-07-01'
release_calling unknown_events '[Event { ..history[0], name: "misspelled" }]' 'misspelled'
echo "All were released."
