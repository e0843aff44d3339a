#!/bin/sh
# Checks that a receiver, together with the stack that it needs, takes under two kilobytes of RAM.
set -eu

stet build test/firmware.stet --lib c -o tmp/firmware
header=tmp/firmware/firmware.h

words=$(sed -n 's/.*uint64_t stet_private\[\([0-9]*\)\]; } firmware_Radio;/\1/p' $header)
stack=$(sed -n 's/^#define firmware_stet_own_stack //p' $header)
state=$((8 * ${words:?}))
echo "A receiver takes $state bytes, and up to ${stack:?} of stack."
test $((state + stack)) -lt 2000
