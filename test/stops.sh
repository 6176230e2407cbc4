#!/bin/sh
# Checks that each C caller says so when a call stops, and doesn't crash.
. test/common.sh

# check_stops STATUS COUNT SOURCE ARGUMENT...: however its calls stop, the caller has to print COUNT
# lines that say so, and exit with STATUS.
check_stops() {
  wanted_status=$1 count=$2 source=$3
  shift 3
  for stop in OUT_OF_MEMORY OUT_OF_STACK PANICKED HEAP_BUSY HEAP_LOST CANCELED; do
    build stopping "$source" -include hosts/c/stopping.h -DSTOP=bellproof_$stop
    status=0
    printed=$(dist/stopping "$@" 2>&1) || status=$?
    [ "$status" = "$wanted_status" ] && [ "$(echo "$printed" | grep -c '^Stopped: [a-z]')" = "$count" ] ||
      fail "after $stop, $source exited with $status, and printed: $printed"
  done
}

save_readme_program first.c
save_readme_program carry_on.c
check_stops 0 1 first.c
check_stops 0 3 carry_on.c
check_stops 3 1 hosts/c/conduct.c 6 x16x16x16,12 ''

# Wherever its memory runs out, conduct says so and exits with 3, until it has enough to pass.
build starving hosts/c/conduct.c hosts/c/starving.c -Wl,--wrap=malloc,--wrap=calloc,--wrap=realloc
for allocations in $(seq 0 1000); do
  status=0
  printed=$(ALLOCATIONS=$allocations dist/starving 6 '' b@W --parts 3 --call b 14 --position W 6 5 \
    --method Plain x16x16x16,12 --order Plain 2>&1) || status=$?
  [ "$status $printed" = '3 Stopped: Memory' ] || break
done
[ "$allocations" -gt 0 ] && [ "$status" = 0 ] || fail "after $allocations allocations, conduct exited with $status"
