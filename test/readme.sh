#!/bin/sh
# Runs README.md's first example as it's shown, and checks that it prints what its comments say.
set -e
mkdir -p tmp
awk '/^```stet/ { inside = 1; next } /^```/ { exit } inside' README.md |
  sed 's|import local/analogy|import analogy|' > tmp/readme.stet
stet run tmp/readme.stet > tmp/readme.txt
diff - tmp/readme.txt <<'END'
talked
1. carried, like marry and hurry
2. carryed, like jump
[7, 8, 0]
a dog ran
END
