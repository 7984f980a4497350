#!/bin/sh
# The first program in README.md prints just what README.md says it does.
. test/venue_project.sh

first_block() {
  awk -v opening="\`\`\`$1" 'found && /^```/ { exit } found; $0 == opening { found = 1 }' "$package/README.md"
}

first_block stet >src/main.stet
first_block text | expect_output
