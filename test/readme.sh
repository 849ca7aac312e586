#!/bin/sh
# Builds README.md's two whole programs as they're shown, in a project that adds the package.
set -eu

package=$PWD
project=$(mktemp -d)
trap 'rm -rf "$project"' EXIT

stet new "$project/user" tool empty
cd "$project/user"

# The add fails until the package is trusted, and the build would fail if it had any other fault.
stet add "$package" lab/screening || true
sed '/^package lab\/screening /s/$/ trusted/' package.stet > trusted.stet
mv trusted.stet package.stet

# Runs the nth block of Stet code.
run_program() {
  awk -v n="$1" '/^```/ { inside = /stet/ && ++seen == n; next } inside' "$package/README.md" \
    > src/main.stet
  stet needs src/main.stet --fix
  stet build --dev -o program
  ./program > printed
}

run_program 1
test "$(cut -d ' ' -f 1,2 printed | tr '\n' ,)" = "17685 survivors,compound 98,compound 99,compound 100,"

run_program 2
test "$(head -n 1 printed)" = "17685 survivors"
