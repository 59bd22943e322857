#!/bin/sh
# Builds the library, and runs the C programs that call it. It runs in the package's folder.
set -eu

stet build --lib c coalescer.stet -o dist/c

compile() {
  cc -O2 -Wall -Wextra -Werror -iquote dist/c "hosts/c/$1.c" dist/c/libcoalescer.a -pthread -o "dist/$1"
}

compile example
dist/example > dist/example.txt
diff - dist/example.txt <<'END'
wake at 400
fire a timer of program 1
fire a timer of program 2
program 0 pays 1000 of 1140
program 1 pays 70 of 1140
program 2 pays 70 of 1140
END
