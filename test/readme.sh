#!/bin/sh
# Runs README.md's two whole programs as they're shown, and checks that they print what their
# comments say.
set -e
mkdir -p tmp

# Runs the nth block of code, and compares what it prints with standard input.
check() {
  awk -v nth="$1" '/^```/ { inside = /stet/ && ++seen == nth; next } inside' README.md |
    sed 's|import local/analogy|import analogy|' > tmp/readme.stet
  stet run tmp/readme.stet < /dev/null > tmp/readme.txt
  diff - tmp/readme.txt
}

check 1 <<'END'
3 right, 0 wrong
hop: hopped
jump: too_far
END

check 2 <<'END'
talked
1. carried, like marry and hurry
2. carryed, like jump
[7, 8, 0]
a dog ran
END
