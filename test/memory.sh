#!/bin/sh
# Checks that a receiver which C holds, and the stack of any call to it, take under two kilobytes
# of RAM. radios.sh checks those that are kept in a local variable.
set -eu

methods=$(sed -n 's/^pub fn Receiver\.\([a-z_]*\).*/\1/p' warncast.stet)
for method in ${methods:?}; do
  grep -q "^export fn Radio\.$method(" test/radios/firmware.stet || {
    echo "test/radios/firmware.stet has to call $method, so that its stack is counted."
    exit 1
  }
done

stet build test/radios/firmware.stet --lib c -o tmp/firmware
header=tmp/firmware/firmware.h

words=$(sed -n 's/.*uint64_t stet_private\[\([0-9]*\)\]; } firmware_Radio;/\1/p' $header)
stack=$(sed -n 's/^#define firmware_stet_own_stack //p' $header)
state=$((8 * ${words:?}))
echo "A receiver takes $state bytes, and up to ${stack:?} of stack."
test $((state + stack)) -lt 2000
