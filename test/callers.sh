#!/bin/sh
# Fails unless programs that add the package, as README.md says to, can be proved and released.
# A proof can pass in this folder and fail in theirs, so each is a project of its own.
set -eu

package=$PWD
work=$(mktemp -d)
trap 'rm -rf "$work"' EXIT
export STET_CACHE="$work/cache"

# release NAME OUTPUT: releases the program on standard input, and expects it to print OUTPUT.
release() {
  echo "== $1"
  stet new "$work/$1" tool empty >/dev/null </dev/null
  cd "$work/$1"
  cat >src/main.stet
  stet add "$package" local/joinable >/dev/null
  stet needs src/main.stet --fix >/dev/null  # This lets the last program read its file.

  # A proof that's tried again here could fail in the next program, so none of them may be.
  stet prove -v >proved.txt || { cat proved.txt; exit 1; }
  if grep deps/ proved.txt; then
    echo "$1 has no claims, and yet had to prove the package's"
    exit 1
  fi

  stet release
  printed=$(cd "$work" && "$1/out/main")
  if [ "$printed" != "$2" ]; then
    echo "$1 printed: $printed"
    exit 1
  fi
}

# readme_block LANGUAGE N: prints the Nth block of README.md that's in that language.
readme_block() {
  awk -v fence="\`\`\`$1" -v n="$2" '
    /^```/ { inside = $0 == fence && ++seen == n; next }
    inside
  ' "$package/README.md"
}

examples=$(grep -c '^```stet$' README.md)
for n in $(seq "$examples"); do
  readme_block stet "$n" | release "example$n" "$(readme_block text "$n")"
done

release search 1 <<'END'
import local/joinable { Index }

fn main() {
  var index = Index.new()
  index.add_table("t", ["c"], [["a"]])
  Console.print("{index.search(["a"]).size}")
}
END

release check 1 <<'END'
import local/joinable { Index }

fn main() {
  var index = Index.new()
  index.add_table("t", ["c"], [["a"]])
  Console.print("{index.check(["a"], "t", "c")?.join.kept else 0}")
}
END

release check_pair 1 <<'END'
import local/joinable { Index }

fn main() {
  var index = Index.new()
  index.add_table("t", ["c", "d"], [["a", "b"]])
  Console.print("{index.check_pair([("a", "b")], "t", ("c", "d"))?.join.kept else 0}")
}
END

printf 'c,d\na,b\n' >"$work/t.csv"
release from_a_file "1 1" <<'END'
import csv
import io
import local/joinable { Index }

fn main() {
  text = io.read_text("t.csv")
  var reader = csv.named_reader(text, ','), rows = List<List<Text>>()
  while reader.next() { rows.push(reader.row) }

  var index = Index.new()
  index.add_table("t", reader.names, rows)
  found = index.search_pairs([("a", "b")])
  Console.print("{found.size} {found[0].coverage.fraction() else 0.0}")
}
END
