#!/bin/sh
# Checks what conduct prints, and how it exits.
. test/common.sh

build conduct hosts/c/conduct.c

# check STATUS TEXT ARGUMENT...: conduct has to exit with STATUS, and what it prints has to end in TEXT.
check() {
  wanted_status=$1 wanted=$2 status=0
  shift 2
  printed=$(dist/conduct "$@" 2>&1) || status=$?
  ending=$(printf '%s\n' "$printed" | tail -n "$(printf '%s\n' "$wanted" | wc -l)")
  [ "$status" = "$wanted_status" ] && [ "$ending" = "$wanted" ] ||
    fail "conduct $(printf '%.300s' "$*") exited with $status, after: $ending"
}

# check_usage ARGUMENT...: conduct has to exit with 3, and print only its usage, on standard error.
check_usage() {
  status=0
  complaint=$(dist/conduct "$@" 2>&1 >dist/printed.txt) || status=$?
  [ "$status" = 3 ] || fail "conduct $* exited with $status"
  [ ! -s dist/printed.txt ] || fail "conduct $* printed: $(cat dist/printed.txt)"
  case $complaint in
    'usage: conduct BELLS METHOD CALLING [OPTION]...'*) ;;
    *) fail "conduct $* complained: $complaint" ;;
  esac
}

check 0 '    0  123
    1  213
    2  231
    3  321
    4  312
    5  132
    6  123
Passes: it comes round after 6 changes, at change 2 of lead 3, with no row repeated.' 3 3.1 ''

check 1 '    0  1234
    1  2143
    2  2413  <- twice
    3  4231
    4  4213  bob
    5  2431
    6  2413  bob  <- twice
Fails: 2413 is rung twice.
First at row 2 (change 2 of lead 1), with no calls before it.
Again at row 6 (change 2 of lead 3), after bob in lead 2, bob in lead 3.' 4 x14 'bob@2 bob@3' --call bob 12

check 0 'Passes: it comes round after 120 changes, at change 12 of lead 10, with no row repeated.' \
  5 3.1.5.3.1.3,1 's@1 s@6' --call-at s 345 6

check 0 'Passes: it comes round after 120 changes, at change 12 of lead 10, with no row repeated.' \
  6 x16x16x16,12 'b@W b@H b@W b@H' --call b 14 --position W 6 5 --position H 6 6

check 2 "In the method, at character 3: there's no place 8 on 6 bells." 6 x18x18x18,12 ''

check 2 "In the method, at character 4: the byte <0xD7> isn't part of a UTF-8 character." \
  6 "$(printf 'x16\32716x16,12')" ''

stray_space=$(printf 'bob@1 bob@2\240bob@3')
check 2 "In the calling, at \"bob@2<0xA0>bob@3\": \"2<0xA0>bob@3\" isn't a lead's number or a position's name." \
  6 x16x16x16,12 "$stray_space" --call bob 14
check 2 "In the method, at character 3: there's no place 8 on 6 bells." 6 x18x18x18,12 "$stray_space" --call bob 14

check 2 'In the call "é<0xE2><0x80>": a name has to be written in UTF-8.' \
  6 x16x16x16,12 '' --call bob 14 --call single 1234 --call "$(printf 'é\342\200')" 14
check 0 'Passes: it comes round after 60 changes, at change 12 of lead 5, with no row repeated.' \
  6 x16x16x16,12 '' --call bob 14 --call single 1234 --call é 14

check 1 '    0  1234
    1  2143  Hunt
    2  2413
    3  4231  Cross  <- twice
    4  4213  Dodge  bob
    5  4231  Hunt  bob  <- twice
Fails: 4231 is rung twice.
First at row 3 (change 1 of lead 2, in Cross), with no calls before it.
Again at row 5 (change 1 of lead 4, in Hunt), after bob in lead 3, bob in lead 4.' \
  4 '' 'bob@3 bob@4' --call-at bob 12 1 --method Hunt x14 --method Cross x --method Dodge 34 --order 'Hunt Cross Dodge'

check 0 'Passes: it comes round after 64 changes, at change 8 of lead 6, in Little, with no row repeated.
Spliced: 48 Plain, 16 Little; 3 changes of method.' \
  6 '' 'b@W b@H b@W b@H' --call b 14 --position W 6 5 --position H 6 6 \
  --method Plain x16x16x16,12 --method Little x16x14,12 --order 'Plain Plain Little'

check 2 "In the order: there's no method named \"little\"." \
  6 '' '' --method Plain x16x16x16,12 --method Little x16x14,12 --order 'Plain little'

check 0 'Passes: it comes round after 180 changes, at change 12 of lead 15, with no row repeated.' \
  6 x16x16x16,12 bob@W --call bob 14 --position W 6 5 --parts 3

check 2 "In the calling, in part 2, at \"bob@W\": it wouldn't begin until the part's 2 leads are over." \
  6 '' bob@W --parts 2 --call bob 14 --position W 6 5 \
  --method Plain x16x16x16,12 --method Little x16x14,12 --order 'Plain Little'

for parts in 0 -1 1001; do
  check 2 "In the parts: there can be 1 to 1000, and not $parts." 6 x16x16x16,12 bob@1 --call bob 14 --parts $parts
done

check_usage 6 x16
check_usage six x16 ''
check_usage 6 x16 '' --parts
check_usage 6 x16 '' --parts 2x
check_usage 6 x16 '' --bob 14

# The most parts, each of a thousand calls.
check 1 'Again at row 60 (change 12 of lead 5), after b in lead 1, b in lead 3, b in lead 4, b in lead 5.' \
  6 x16x16x16,12 "b@1 b@3 b@4 b@5 $(printf 'b@H %.0s' $(seq 996))" --call b 14 --position H 6 6 --parts 1000

check 0 'Spliced: 60 m0; 0 changes of method.' 6 '' '' $(seq -f '--method m%g x16x16x16,12' 0 29999) --order m0

# Each of the other options too, about as often as will fit in the usual 2 MB of arguments.
for option in '--call c%g 14' '--call-at c%g 14 1' '--position P%g 6 6'; do
  check 0 'Passes: it comes round after 60 changes, at change 12 of lead 5, with no row repeated.' \
    6 x16x16x16,12 '' $(seq -f "$option" 30000)
done
