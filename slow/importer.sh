#!/bin/sh
# Releases and runs a program that imports the package, with a comparison that has effects and can
# fail. A release proves the package's `proved require` lines again, without proofs/found, so this
# shows whether any of those proofs is too long a search. It takes a few minutes.
set -e
package=$(cd "$(dirname "$0")/.." && pwd)
work=$(mktemp -d)
trap 'rm -rf "$work"' EXIT
stet new "$work/importer" tool empty
cd "$work/importer"
stet add "$package" local/recordsort
cat >src/main.stet <<'PROGRAM'
import local/recordsort

data NoKey {}

fn main() {
  var buffer = concat([[4], "pear", [3], "fig", [5], "apple"])
  var scratch = [u8(0); 4096], calls = 0
  moved = recordsort.sort_with(edit buffer, :byte, edit scratch, (a, b) => {
    calls += 1
    if a.is_empty() or calls > 100 { fail NoKey {} }
    a.less(b)
  })

  tlv = recordsort.Layout(:byte, before_length: 1)
  var tagged = concat([[9, 4], "pear", [2, 3], "fig"])
  _ = recordsort.sort_framed_with(edit tagged, tlv, edit scratch, (a, b) => {
    calls += 1
    if calls > 100 { fail NoKey {} }
    a.header.less(b.header)
  })

  offsets = recordsort.walk_framed(tagged, tlv).map(record => record.offset)
  var page = concat([[9, 4], "pear", [2, 3], "fig", [0xff, 0xff]])
  _ = recordsort.sort_page_with(edit page, tlv, 0xff, edit scratch, (a, b) => {
    calls += 1
    if calls > 100 { fail NoKey {} }
    a.payload.less(b.payload)
  })

  first = recordsort.walk_page(page, tlv, 0xff).first()?.payload else []
  used = recordsort.filler_start(page, tlv, 0xff)
  Console.print("{buffer[1..6].utf8_lossy()} {moved} {offsets} {first.utf8_lossy()} {used}")
}
PROGRAM
stet release
test "$(out/main)" = "apple 30 [0, 5] fig 11"
