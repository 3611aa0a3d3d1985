# Notes

## Open questions about the spec
- **Does "most of" a set mean the most, or more than half?** We take it as the most: any column that
  holds one of the values can be suggested. A caller who wants a majority sets `min_percent`.
- **Is coverage counted in values or in rows?** In distinct values, since the spec speaks of a set.
  The join size counts rows.
- **Who declares a value blank?** The caller does, once for the whole index, and that covers every
  table and every query. So "NA" can't be blank in one table and Namibia in another.
- **Does a compound key start from one column of codes or from two?** From two. The analyst gives
  pairs of values, and they're matched against two columns of one table, in the same row.
- **Must a search for pairs be exact, however long it takes?** We take it so. A wide table whose
  columns all share the query's values has every pair read, which takes 10 s or more at 1,000
  columns. The alternative is a limit on that work, past which the search would fail or could miss
  the best pair.

## Rules that must always hold
1. I get the same top columns, or pairs of columns, as if every one had been compared in full.
2. Extra unrelated values in a column never lower its coverage.
3. The predicted size of a join is the size that I get when I run it, repeats included.
4. A value that I declared blank never matches anything, not even another blank.
5. An unmatched example is one of my values, and the column really lacks it.
6. A table that's refused leaves the index as it was.
7. A search or a check gives me an answer, unless a join would have 2^63 rows or more.

## Other rules
- A query with no values, or only blank ones, gets no suggestions.
- Two tables can't have the same name, and nor can two columns of one table, since a suggestion
  couldn't say which it meant.
- A row with more or fewer cells than the header is refused, and isn't padded.
- `check_pair` may name one column twice, though a search never suggests that.
