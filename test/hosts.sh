#!/bin/sh
# Builds the library for C++, and runs its tests and the demo. It runs in the package's folder.
set -eu

# This is README.md's build. It proves more than `stet prove` does, since it allows for any callback.
stet release thaibreak.stet --lib c -o dist/c --no-tests
cc -O2 -c dist/c/thaibreak_rt.c -o dist/c/thaibreak_rt.o

# The sanitizers catch a result that's leaked or freed twice.
build() {
  c++ -std=c++17 -O1 -Wall -Wextra -Werror -fsanitize=address,undefined -fno-sanitize-recover=all \
    -Idist/c "hosts/cpp/$1.cpp" dist/c/thaibreak_rt.o dist/c/libthaibreak.a -pthread -o "dist/$1"
}

build tests
dist/tests

build demo
status=0
printf '%s\n' ฉันรักสุมาลีมาก +สุมาลี ฉันรักสุมาลีมาก ไปนครศรีธรรมราช "$(printf 'ไป\377')" |
  dist/demo data/sample_words.txt 7 > dist/demo.txt || status=$?
test $status = 1
diff - dist/demo.txt <<'END'
breaks:   ฉัน|รัก|สุ|มา|ลี|มาก
unknown:  สุ
unknown:  ลี
fits:     ฉันรักสุ
          มาลีมาก
added:    สุมาลี
breaks:   ฉัน|รัก|สุมาลี|มาก
fits:     ฉันรัก
          สุมาลีมาก
breaks:   ไป|นครศรีธรรมราช
unknown:  นครศรีธรรมราช
too wide: ไป
          นครศรีธรรมราช
refused:  invalid UTF-8 at byte 6
END

# The demo fails, and says why, if its output can't be written.
status=0
echo ไปมา | dist/demo data/sample_words.txt 7 > /dev/full 2> dist/errors.txt || status=$?
test $status = 1
echo "the output can't be written" | diff - dist/errors.txt
