#!/bin/sh
# Releases a program that imports the package, as a user would. That proves the package's claims
# again, without proofs/found, and can miss one that the package's own `stet prove` finds.
set -eu

package=$(cd "$(dirname "$0")/.." && pwd)
work=$(mktemp -d)
trap 'rm -rf "$work"' EXIT

# Prints README.md's block of output with this number, or with `code`, the example just before it.
readme() {
  awk -v part="$1" -v wanted="$2" '
    /^```./ { kind = substr($0, 4); block = ""; next }
    /^```$/ && kind == "stet" { code = block }
    /^```$/ && kind == "text" && ++count == wanted { printf "%s", part == "code" ? code : block }
    { block = block $0 "\n" }
  ' "$package/README.md"
}

# Releases standard input as a new project's main file, and runs it. Its output goes in NAME.out.
release() {
  echo "Releasing $1"
  stet new "$work/$1" tool empty > /dev/null
  cat > "$work/$1/src/main.stet"
  (cd "$work/$1" && stet add "$package" policy/editions > /dev/null && stet release --fresh)
  "$work/$1/out/main" > "$work/$1.out"
}

readme code 1 | release price
readme output 1 | diff - "$work/price.out"
