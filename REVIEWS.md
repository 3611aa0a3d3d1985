# Reviews

## 2027-01-08, of dddbe79

One bug: a program that uses the package can't be released. I found no wrong answer and no panic.

### What I tried
Everything went through a separate program that added the package as README.md says.
- 19,200 searches on 400 random indexes, and checks on each, against a plain join written in Python.
  They covered columns and pairs, both ways of comparing values, mixes of all the choices, limits
  from 0 to 2^56, copied and empty tables, and refused names. The values included NUL, line breaks,
  non-breaking spaces, "İ", and the bytes next to A to Z. All agreed.
- A table and a query of 2 million rows each (1 to 6 s a search), a join of 4 trillion rows, and
  20,000 tables that tie, at limits from 1 to 2^56 (at most 1.2 s).
- The demo and the README's three examples. They build and run, and the examples print what's shown.
- Each gap that README.md or NOTES.md names, apart from those that need billions of rows.

### Bugs
**1. `stet release` and `stet prove` fail for a program that uses the package.**

Input: run `stet new caller tool`, and there `stet add PATH/TO/joinable local/joinable`. Empty src/
and test/, write this as src/main.stet, and run `stet check --fix`, `stet accept` and `stet release`.

```stet
import local/joinable { Index }

fn main() {
  var index = Index.new()
  index.add_table("t", ["c"], [["a"]])
  Console.print("{index.search(["a"]).size}")
}
```

The right answer: a release that prints 1. SPEC.md asks for "a package that other programs import",
and a release is how a Stet program ships. This caller has no claims of its own, and the same
project releases once it stops using the package.

What happened, with stet 20270105-b000e3838, on an idle machine and with an empty STET_CACHE:

```text
deps/local.joinable/core/ranking.stet:60: not proved: the step on joinable.stet:178 isn't proved. The search reached its limit at the start of the loop at joinable.stet:177.
  It couldn't prove `@labels == old @labels + labels_of(name, header[..at])` (joinable.stet:178).
...
The release wasn't built.
release: FAILED: the claim at deps/local.joinable/core/ranking.stet:60 isn't proved.
```

- Every caller that I tried fails: this one, all three README examples, one that only calls `check`,
  and one that reads its tables from a file. Some name pair_ranking.stet:67 or spelling.stet:62.
- A caller's `stet prove` fails in the same way, with `--thorough` or without. Copying this package's
  proofs/found/ into the caller doesn't help. `stet build` and `stet run` work.
- `stet prove Index.add_table` passes in the package's own folder, so it shows only from outside.
- It's older than the setting for case and spaces: the first and third examples fail at 70e2050 too.

### For the owner to decide
README.md or NOTES.md names each of these, so I don't count them as bugs. Each could hurt a user.
1. **One wide table can hold up a search for pairs for minutes.** I added a sales table with all
   2,600 pairs of stores 1 to 50 and weeks 1 to 52, and a table of 10,000 columns and 200 rows of
   random 0, 1 or 2, like genotypes. A search for those 2,600 pairs took 9 minutes on a busy machine,
   though no two of the wide table's columns can match more than 4 of them. With that table left out,
   or `min_percent: 5`, it took under 3 ms. Narrower tables add up too: 300 such pairs took 33 s
   among 1,000 tables of 50 columns and 2,000 rows of numbers under 100.
2. **A long query with a high limit takes minutes.** For a million values, among 6,000 columns of
   1,000 rows, 10 suggestions took 1 s, and 1,000 took 49 s, where the README measured 13 s. All
   6,000 took over 7 minutes on a busy machine.
3. **With case ignored, a blank can swallow a real code.** This is the open question in NOTES.md.
   With `blanks: ["", "NA"]`, a column of "Na", "K" and "Cl", and my rows "Na", "Na" and "K", the
   coverage is 1 of 1 and nothing is unmatched, but two rows are dropped. Without the setting, all
   three are kept. A declared "NULL" would do the same to the surname Null.
4. **Declaring a blank makes empty cells match.** `blanks: ["n/a"]` replaces the default. With the
   setting, 1,000 rows of " " then joined 1,000 empty cells, and added a million rows to the join.
5. **Row numbers beat the real table.** For ids 1 to 500, with a cap of 1 and the closest fit, a log's
   500 row numbers came before a customers table of 600 ids.

## 2027-01-08, of 6cd456a

One new bug: two stray pairs can turn a quick search for pairs into one of minutes. I found no wrong
answer and no panic. The release failure above is still there, with the same input and message.

### What I tried
I looked where the first review didn't, mostly through programs that added the package.
- Tall tables of ordinary width, and one query with and without a few stray pairs.
- 200,000 tables, added, refused, left out and all suggested, under nine mixes of the choices (under
  0.4 s a search). Searches of 60,000 columns that hold my values, and a check of each (6 s in all).
- 500,000 values of eight shapes, such as long shared beginnings or ends (under 3 s a search).
- 30,000 comparisons of long, padded values with case and outer spaces ignored, against a plain
  comparison of their bytes. All agreed.
- A copied index, a refused table that's then mended, tables with no columns, empty and dotted names,
  and 400 tasks that searched one index. All were right.
- The ticket's "same answers and speed" without the setting. The thousand-table test of 70e2050 passes
  on both versions, and takes 0.4% more instructions now. A caller that stores `Index.new` as a
  function still builds.
- The tests as optimized code, JavaScript and Wasm, `stet release` in the package's own folder, and a
  call from Python through a small wrapper. All work.

### Bugs
**1. Two stray pairs that can match nothing make a search of 0.3 s take 2 minutes.**

Input: a survey of 100 questions and a million rows, with answers from 1 to 5. My rows are the 25
pairs of answers, and two more in which one answer was typed as "?". No table holds "?".

```stet
import random
import local/joinable { Index, Pair }

fn timed(index: Index, pairs: [Pair]) {
  start = Clock.monotonic()
  found = index.search_pairs(pairs)
  Console.print(
    "{Clock.monotonic() - start}: {found.map(one => (one.column, one.coverage.matched))}"
  )
}

fn main() {
  var index = Index.new(), rng = random.new(1)
  header = List.filled_by(100, n => "q{n}")
  rows = List.filled_by(1_000_000, _ => header.map(_ => "{1 + rng.below(5)}"))
  index.add_table("survey", header, rows)

  pairs = List<Pair>.filled_by(25, n => ("{1 + n / 5}", "{1 + n % 5}"))
  timed(index, pairs)
  timed(index, pairs + [("3", "?")])
  timed(index, pairs + [("3", "?"), ("?", "3")])
}
```

The right answer: (q0, q1) to (q0, q10), each with 25 matches, in about the same time for all three.
A pair with a half that's in no table can't match, so it can't change the winners or their order.
SPEC.md has searches drop what can no longer win, and expects queries with unmatched values.

What happened, with `stet build`: all three gave those suggestions, in 0.28 s, 0.29 s and **124 s**.

- It needs no large table. Among 1,000 such tables of 30 columns and 10,000 rows, the 25 pairs took
  7 ms, and the 27 took **154 s**. With a declared blank in place of "?", the 27 took 7 ms.
- README.md says that pairs are slowest when many columns share their values, and NOTES.md that they're
  exact however long they take. I still count this, since the same tables give the same winners at
  once without the two strays. The README's warning of minutes is for "thousands of columns" in a table.

### For the owner to decide
1. **The first review's slow search for pairs doesn't need a wide table either.** I added its sales
   table of 2,600 pairs of stores and weeks, and a survey as above with 500,000 rows. A search for
   those pairs took 146 s on a busy machine, and under 2 ms with `limit: 2` or `min_percent: 10`.
   Every value in this query is in a table, so mending the bug above may not help it.
