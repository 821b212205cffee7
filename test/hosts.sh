#!/bin/sh
# Builds the library for C, and runs the C programs on it. It starts in the package's folder.
set -eu

stet build --lib c rollout.stet -o dist/c
compile() {
  cc -O2 -Wall -Wextra -Werror -iquote dist/c "hosts/c/$1.c" dist/c/librollout.a -pthread -lm -o "dist/$1"
}

compile lab
dist/lab | diff hosts/c/lab.expected -
dist/lab --paths | tail -n 1 | grep '^putt,new,roll,[0-9.]*,380.000,0.000,'

compile tests
dist/tests
