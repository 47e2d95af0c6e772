#!/bin/sh
# Runs README.md's example, and compares what it prints with what README.md says.
set -eu

mkdir -p tmp
work=$(mktemp -d tmp/readme_XXXXXX)
trap 'rm -r "$work"' EXIT

# Prints README.md's fenced block of this language.
block() { sed -n "/^\`\`\`$1\$/,/^\`\`\`\$/p" README.md | grep -v '^```'; }

# It runs inside the package, since `stet add` in a new project takes most of a minute.
block stet | sed 's|^import local/|import |' >"$work/main.stet"
stet run "$work/main.stet" >"$work/output"
block text | diff - "$work/output"
