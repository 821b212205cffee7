#!/bin/sh
# Builds the library for C, and runs the C programs on it. It starts in the package's folder.
set -eu

stet build --lib c rollout.stet -o dist/c
compile() {
  cc -O2 -Wall -Wextra -Werror -iquote dist/c "hosts/c/$1.c" dist/c/librollout.a -pthread -lm -o "dist/$1"
}

# README.md's example has to be first.c, and to print what the page says it does.
shown() { sed -n "/^\`\`\`$1\$/,/^\`\`\`\$/p" README.md | sed '1d;$d'; }
shown c | diff hosts/c/first.c -
compile first
dist/first > dist/first.out
shown text | diff dist/first.out -

compile lab
dist/lab | diff hosts/c/lab.expected -
dist/lab --paths | tail -n 1 | grep '^putt,new,roll,[0-9.]*,380.000,0.000,'

compile tests
dist/tests
