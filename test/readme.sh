#!/bin/sh
# Runs README.md's first program, and checks that it prints what README.md shows.
set -eu

first_block() {
  awk -v fence="\`\`\`$1" 'on && /^```/ { exit } on; $0 == fence { on = 1 }' README.md
}

mkdir -p tmp/readme
trap 'rm -r tmp/readme' EXIT

# Inside the package, its name has no scope.
first_block stet | sed 's|^import school/|import |' > tmp/readme/main.stet
first_block text > tmp/readme/expected.txt
stet run tmp/readme/main.stet > tmp/readme/printed.txt
diff tmp/readme/expected.txt tmp/readme/printed.txt
