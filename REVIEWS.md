# Reviews

## 2027-01-08, of dddbe79

One bug: a program that uses the package can't be released. I found no wrong answer and no panic.

### What I tried
Everything went through a separate program that added the package as README.md says.
- 19,200 searches on 400 random indexes, and checks on each, against a plain join written in Python.
  They covered columns and pairs, both ways of comparing values, mixes of all the choices, limits
  from 0 to 2^56, copied and empty tables, and refused names. The values included NUL, line breaks,
  non-breaking spaces, "İ", and the bytes next to A to Z. All agreed.
- A table and a query of 2 million rows each (1 to 6 s a search), a join of 4 trillion rows, and
  20,000 tables that tie, at limits from 1 to 2^56 (at most 1.2 s).
- The demo and the README's three examples. They build and run, and the examples print what's shown.
- Each gap that README.md or NOTES.md names, apart from those that need billions of rows.

### Bugs
**1. `stet release` and `stet prove` fail for a program that uses the package.**

Input: run `stet new caller tool`, and there `stet add PATH/TO/joinable local/joinable`. Empty src/
and test/, write this as src/main.stet, and run `stet check --fix`, `stet accept` and `stet release`.

```stet
import local/joinable { Index }

fn main() {
  var index = Index.new()
  index.add_table("t", ["c"], [["a"]])
  Console.print("{index.search(["a"]).size}")
}
```

The right answer: a release that prints 1. SPEC.md asks for "a package that other programs import",
and a release is how a Stet program ships. This caller has no claims of its own, and the same
project releases once it stops using the package.

What happened, with stet 20270105-b000e3838, on an idle machine and with an empty STET_CACHE:

```text
deps/local.joinable/core/ranking.stet:60: not proved: the step on joinable.stet:178 isn't proved. The search reached its limit at the start of the loop at joinable.stet:177.
  It couldn't prove `@labels == old @labels + labels_of(name, header[..at])` (joinable.stet:178).
...
The release wasn't built.
release: FAILED: the claim at deps/local.joinable/core/ranking.stet:60 isn't proved.
```

- Every caller that I tried fails: this one, all three README examples, one that only calls `check`,
  and one that reads its tables from a file. Some name pair_ranking.stet:67 or spelling.stet:62.
- A caller's `stet prove` fails in the same way, with `--thorough` or without. Copying this package's
  proofs/found/ into the caller doesn't help. `stet build` and `stet run` work.
- `stet prove Index.add_table` passes in the package's own folder, so it shows only from outside.
- It's older than the setting for case and spaces: the first and third examples fail at 70e2050 too.

### For the owner to decide
README.md or NOTES.md names each of these, so I don't count them as bugs. Each could hurt a user.
1. **One wide table can hold up a search for pairs for minutes.** I added a sales table with all
   2,600 pairs of stores 1 to 50 and weeks 1 to 52, and a table of 10,000 columns and 200 rows of
   random 0, 1 or 2, like genotypes. A search for those 2,600 pairs took 9 minutes on a busy machine,
   though no two of the wide table's columns can match more than 4 of them. With that table left out,
   or `min_percent: 5`, it took under 3 ms. Narrower tables add up too: 300 such pairs took 33 s
   among 1,000 tables of 50 columns and 2,000 rows of numbers under 100.
2. **A long query with a high limit takes minutes.** For a million values, among 6,000 columns of
   1,000 rows, 10 suggestions took 1 s, and 1,000 took 49 s, where the README measured 13 s. All
   6,000 took over 7 minutes on a busy machine.
3. **With case ignored, a blank can swallow a real code.** This is the open question in NOTES.md.
   With `blanks: ["", "NA"]`, a column of "Na", "K" and "Cl", and my rows "Na", "Na" and "K", the
   coverage is 1 of 1 and nothing is unmatched, but two rows are dropped. Without the setting, all
   three are kept. A declared "NULL" would do the same to the surname Null.
4. **Declaring a blank makes empty cells match.** `blanks: ["n/a"]` replaces the default. With the
   setting, 1,000 rows of " " then joined 1,000 empty cells, and added a million rows to the join.
5. **Row numbers beat the real table.** For ids 1 to 500, with a cap of 1 and the closest fit, a log's
   500 row numbers came before a customers table of 600 ids.
