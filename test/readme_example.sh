#!/bin/sh
# Runs README.md's first example in a new host, and compares what it prints with what's shown there.
set -e
. test/support/host.sh

# Prints the first block of README.md that's marked with this language.
first_block() {
  sed -n "/^\`\`\`$1\$/,\$p" "$package/README.md" | sed '1d; /^```$/,$d'
}

first_block stet > src/main.stet
stet run > printed
first_block text | diff - printed
