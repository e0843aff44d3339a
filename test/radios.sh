#!/bin/sh
# Releases radios as their makers would, from a project of their own that adds this package. Each
# keeps its receiver on the stack, and has to fit in two kilobytes. It has to be accepted if it
# promises never to panic, though such a project doesn't go by the package's own proofs.
set -eu

methods=$(sed -n 's/^pub fn Receiver\.\([a-z_]*\).*/\1/p' warncast.stet)
for method in ${methods:?}; do
  grep -qi "receiver\.$method(" test/radios/every_call.stet || {
    echo "test/radios/every_call.stet has to call $method, so that a release checks it."
    exit 1
  }
done

package=$PWD
radios=$package/test/radios
project=$(mktemp -d)
trap 'rm -rf "$project"' EXIT
cd "$project"
cp "$package/package.stet" .
stet add "$package" radio/warncast >/dev/null

# Warning 1, as numbers for host.c.
warning=26208000800462e046697265206e6561722044614709f8b2
warning=${warning}26208000800462e172676f2e204c656176652e20913d8631
bytes=$(for byte in $(echo $warning | sed 's/../0x& /g'); do echo $((byte)); done)
bits=$(for byte in $bytes; do for at in 7 6 5 4 3 2 1 0; do echo $((byte >> at & 1)); done; done)

# Takes a radio's file, and the input that should make it beep once.
try_radio() {
  for promise in '' 'must not panic'; do
    # Here the package has another name. If this missed the import, the release would fail.
    { echo "$promise"; sed 's|^import warncast|import radio/warncast|' "$radios/$1"; } >radio.stet
    stet release radio.stet --lib c -o out >release.log 2>&1 || { cat release.log; exit 1; }
    stack=$(sed -n 's/^#define radio_stet_own_stack //p' out/radio.h)
    echo "${stack:?} bytes: $1 $promise"
    test "$stack" -lt 2048
    cc -iquote out "$radios/host.c" out/radio_rt.c out/libradio.a -pthread -o radio
    test "$(echo "$2" | ./radio)" = beep
  done
}

try_radio bits.stet "$bits"
try_radio no_repair.stet "$bits"
try_radio bytes.stet "$bytes"
try_radio every_call.stet "3 $bytes"
