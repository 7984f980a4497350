# The scripts here source this to start in a new project of a venue's, which has added the package.
# It has no #! line, so it isn't run as a test itself.
set -eu
package=$PWD
work=$(mktemp -d)
trap 'rm -rf "$work"' EXIT
cd "$work"
stet new venue tool empty >/dev/null
cd venue
stet add "$package" venue/auctionsheet >/dev/null 2>&1

# Proves, builds and runs src/main.stet, and expects it to print what's on standard input.
expect_output() {
  cat >expected
  stet prove
  stet build -o program
  timeout 60 ./program >printed
  diff expected printed
}
