#!/bin/sh
# Builds the library for C++, and runs the C++ tests. It runs in the package's folder.
set -eu

stet build --lib c thaibreak.stet -o dist/c
cc -O2 -c dist/c/thaibreak_rt.c -o dist/c/thaibreak_rt.o

# The sanitizers catch a result that's leaked or freed twice.
build() {
  c++ -std=c++17 -O1 -Wall -Wextra -Werror -fsanitize=address,undefined -fno-sanitize-recover=all \
    -Idist/c "hosts/cpp/$1.cpp" dist/c/thaibreak_rt.o dist/c/libthaibreak.a -pthread -o "dist/$1"
}

build tests
dist/tests
