#!/bin/sh
# Builds the library for C, and runs the C programs against it.
set -eu

stet build --lib c waterhole.stet -o dist/c

build() {
  cc -O2 -Wall -Wextra -Werror -iquote dist/c "hosts/c/$1.c" hosts/c/savanna.c \
    dist/c/waterhole_rt.c dist/c/libwaterhole.a -pthread -lm -o "dist/$1"
}

build tests
dist/tests

build practice
dist/practice

build migration
dist/migration

# README.md's example has to print what README.md says it does.
block() { sed -n "/^\`\`\`$1\$/,/^\`\`\`\$/p" README.md | sed '1d;$d'; }

block c > dist/example.c
cc -O2 -Wall -Wextra -Werror -iquote dist/c dist/example.c \
  dist/c/waterhole_rt.c dist/c/libwaterhole.a -pthread -lm -o dist/example
dist/example > dist/example.txt
block text | diff - dist/example.txt
