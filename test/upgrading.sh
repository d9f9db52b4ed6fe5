#!/bin/sh
# A program that was written before columns existed has to build unchanged with this version.
#
# test/recorded is that program's saved/ folder, as `stet accept` wrote it then. It has a copy of the
# code that reads a Summary, and the program's build stops if that code changes. Don't record it again.
set -eu

package=$PWD
work=$(mktemp -d)
trap 'rm -rf "$work"' EXIT
stet new "$work/importer" tool empty >/dev/null
cd "$work/importer"
stet add "$package" local/covering >/dev/null 2>&1
cp -R "$package/test/recorded" saved

cat >src/main.stet <<'END'
import bytes { Bytes }
import json { Json }
import local/covering { Condition, Summary }

data Footer { name: Text, delays: Summary<Int> }
Footer is Bytes
Footer is Json { is_saved = true }

fn main() {
  stored = json.decode<Footer>(`{"name":"Mon","delays":[{"low":1,"high":5,"count":3}]}`)
  footer = bytes.try_decode<Footer>(bytes.encode(stored)) else panic("its bytes were refused")
  Summary { ranges, count } = footer.delays
  Console.print("{ranges.size} of {count}, {footer.delays.ask(Condition.below(9))}")
}
END

stet run >printed
diff - printed <<'END'
1 of 3, all_match
END
