#!/bin/sh
# Builds the library for C++, and runs its tests and the demo. It runs in the package's folder.
set -eu

# This is README.md's build. It proves more than `stet prove` does, since it allows for any callback.
stet release thaibreak.stet --lib c -o dist/c --no-tests
cc -O2 -c dist/c/thaibreak_rt.c -o dist/c/thaibreak_rt.o

# The sanitizers catch a result that's leaked or freed twice.
build() {
  c++ -std=c++17 -O1 -Wall -Wextra -Werror -fsanitize=address,undefined -fno-sanitize-recover=all \
    -Idist/c -Ihosts/cpp "$1" dist/c/thaibreak_rt.o dist/c/libthaibreak.a -pthread -o "$2"
}

build hosts/cpp/tests.cpp dist/tests
dist/tests

# README.md's example prints what it shows.
first_block() {
  awk -v fence='```'"$1" '$0 == "```" && is_in { exit } is_in; $0 == fence { is_in = 1 }' README.md
}

first_block cpp > dist/example.cpp
build dist/example.cpp dist/example
dist/example > dist/example.txt
first_block text | diff - dist/example.txt

build hosts/cpp/demo.cpp dist/demo
status=0
printf '%s\n' ฉันรักสุมาลีมาก +สุมาลี ฉันรักสุมาลีมาก ไปนครศรีธรรมราช "$(printf 'ไป\377')" |
  dist/demo data/sample_words.txt 7 > dist/demo.txt || status=$?
test $status = 1
diff - dist/demo.txt <<'END'
breaks:   ฉัน|รัก|สุ|มา|ลี|มาก
unknown:  สุ
unknown:  ลี
fits:     ฉันรักสุ
          มาลีมาก
added:    สุมาลี
breaks:   ฉัน|รัก|สุมาลี|มาก
fits:     ฉันรัก
          สุมาลีมาก
breaks:   ไป|นครศรีธรรมราช
unknown:  นครศรีธรรมราช
too wide: ไป
          นครศรีธรรมราช
refused:  invalid UTF-8 at byte 6
END

# Given both lists, it wraps by phrase and prints the flaws.
words=data/sample_words.txt leaders=data/sample_leaders.txt followers=data/sample_followers.txt
printf '%s\n' พวกเราไม่อยากกลับบ้าน '- เธอไปเที่ยวทะเลไหม - ไป' กับนครศรีธรรมราช \
  เจอสุมาลีที่โรงเรียนวันนี้ +สุมาลี เจอสุมาลีที่โรงเรียนวันนี้ |
  dist/demo $words 12 $leaders $followers > dist/demo.txt
diff - dist/demo.txt <<'END'
breaks:   พวก|เรา|ไม่|อยาก|กลับ|บ้าน
fits:     พวกเรา
          ไม่อยากกลับบ้าน
breaks:   - เธอ|ไป|เที่ยว|ทะเล|ไหม|- ไป
fits:     - เธอไปเที่ยว
          ทะเลไหม - ไป
flaw:     speakers
breaks:   กับ|นครศรีธรรมราช
unknown:  นครศรีธรรมราช
fits:     กับ
          นครศรีธรรมราช
flaw:     unknown
flaw:     phrase
flaw:     lopsided
breaks:   เจอ|สุ|มา|ลี|ที่|โรงเรียน|วันนี้
unknown:  สุ
unknown:  ลี
fits:     เจอสุมาลีที่
          โรงเรียนวันนี้
flaw:     near unknown
added:    สุมาลี
breaks:   เจอ|สุมาลี|ที่|โรงเรียน|วันนี้
fits:     เจอสุมาลีที่
          โรงเรียนวันนี้
END

# Takes the demo's exit code and message, and then its arguments.
expect_refusal() {
  expected="$1 $2"
  shift 2
  status=0
  message=$(echo ไปมา | dist/demo "$@" 2>&1) || status=$?
  echo "$status $message" > dist/errors.txt
  echo "$expected" | diff - dist/errors.txt
}

printf 'นะ\377\n' > dist/bad.txt
expect_refusal 1 "dist/bad.txt: invalid UTF-8 at byte 6" dist/bad.txt 12
expect_refusal 1 "dist/bad.txt: invalid UTF-8 at byte 6" $words 12 dist/bad.txt $followers
expect_refusal 1 "dist/bad.txt: invalid UTF-8 at byte 6" $words 12 $leaders dist/bad.txt
expect_refusal 1 "dist/missing.txt: can't be read" dist/missing.txt 12
expect_refusal 1 "dist/missing.txt: can't be read" $words 12 $leaders dist/missing.txt
expect_refusal 2 "usage: demo WORD_LIST COLUMNS [LEADERS FOLLOWERS] < SUBTITLES" $words 12 $leaders

# The demo fails, and says why, if its output can't be written.
run_demo() {
  status=0
  timeout 60 dist/demo data/sample_words.txt 7 2> dist/errors.txt || status=$?
  echo $status > dist/status.txt
}

expect_lost_output() {
  echo 1 | diff - dist/status.txt
  echo "the output can't be written" | diff - dist/errors.txt
}

# Each kind of line is tried on a full disk and a closed output. With no line end, its answer is
# still in the buffer when the input ends. With endless input, the demo has to stop by itself.
for line in ไปมา +สุมาลี "$(printf 'ไป\377')"; do
  printf '%s\n' "$line" | run_demo > /dev/full
  expect_lost_output
  printf '%s' "$line" | run_demo > /dev/full
  expect_lost_output
  printf '%s\n' "$line" | run_demo >&-
  expect_lost_output
  yes "$line" | run_demo | true
  expect_lost_output
done

# It still succeeds if nothing was lost.
echo ไปมา | run_demo > dist/demo.txt
echo 0 | diff - dist/status.txt
test ! -s dist/errors.txt
