#!/bin/sh
# Fails unless a program whose own claims rest on the package's can be released. Such a program
# proves them again, which takes minutes. Run it from the package's folder.
set -eu

package=$PWD
work=$(mktemp -d)
trap 'rm -rf "$work"' EXIT
export STET_CACHE="$work/cache"

stet new "$work/caller" tool empty >/dev/null
cd "$work/caller"
stet add "$package" local/joinable >/dev/null
cat >src/main.stet <<'END'
import local/joinable { Index }

fn one_table() -> Index {
  claim never panics

  var index = Index.new()
  index.add_table("t", ["c", "d"], [["a", "b"]])
  index
}

// Returns how many unmatched examples each call gives.
fn examples(index: Index) -> List<Size> {
  claim every count in result { count <= 5 }
  claim terminates

  [
    index.search(["a", "z"]).first()?.unmatched.size else 0,
    index.search_pairs([("a", "b"), ("z", "z")]).first()?.unmatched.size else 0,
    index.check(["z"], "t", "c")?.unmatched.size else 0,
    index.check_pair([("z", "z")], "t", ("c", "d"))?.unmatched.size else 0,
  ]
}

fn main() { Console.print("{examples(one_table())}") }
END

stet check --fix >/dev/null
stet release
test "$(out/main)" = "[1, 1, 1, 1]"
