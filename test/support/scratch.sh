# For the scripts that release a program of their own. Each reads this in with `.`, from the package's
# folder, and is left in a new program that has added the package.
set -eu

package=$PWD
scratch=$(mktemp -d)
trap 'rm -rf "$scratch"' EXIT
stet new "$scratch/app" tool empty
cd "$scratch/app"
stet add "$package" local/cheapest

# Releases src/main.stet, and compares what it prints with the first argument.
expect_output() {
  stet release
  out/main >"$scratch/printed"
  printf '%s\n' "$1" | diff -u - "$scratch/printed"
}
