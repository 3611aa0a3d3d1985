#!/bin/sh
# Fails unless programs that add the package, as README.md says to, can be proved and released.
# A proof can pass in this folder and fail in theirs, so each is a project of its own.
set -eu

package=$PWD
work=$(mktemp -d)
trap 'rm -rf "$work"' EXIT
export STET_CACHE="$work/cache"

# release NAME OUTPUT: releases the program on standard input, and expects it to print OUTPUT.
release() {
  echo "== $1"
  stet new "$work/$1" tool empty >/dev/null </dev/null
  cd "$work/$1"
  cat >src/main.stet
  stet add "$package" local/joinable >/dev/null
  stet check --fix >/dev/null
  stet prove
  stet release
  printed=$(out/main)
  if [ "$printed" != "$2" ]; then
    echo "$1 printed: $printed"
    exit 1
  fi
}

release search 1 <<'END'
import local/joinable { Index }

fn main() {
  var index = Index.new()
  index.add_table("t", ["c"], [["a"]])
  Console.print("{index.search(["a"]).size}")
}
END
