# Notes

## Rules that must always hold
1. With any mix of choices, I get exactly the columns, or pairs of columns, that I'd get by running
   every join and then following these steps, and in that order:
   - Take each candidate that has a match and enough coverage.
   - Remove those in a table that I left out, and those where one of my rows would exceed my cap.
   - Rank them by coverage, or by rows kept. If I asked for the closest fit, break ties by the smaller
     left join and then the fewer unused rows. Break the rest by the order that columns were added.
   - Apply the limit per table, and last the overall limit.
2. A suggestion's figures, unused rows included, are those that I get when I run the join, repeats
   included. No choice changes them, so they're those of its check. When I cap the matches at 1, a
   left join on any suggestion has as many rows as I began with.
3. Extra unrelated values in a column never lower its coverage.
4. Values are compared exactly, unless I made the index ignore case and outer spaces. Then two match
   if they differ only in the case of A to Z, and in spaces or tabs at either end. Every rule here
   goes by that comparison, for each half of a pair too, so spellings of one code are one distinct
   value, and repeats of it in a join. A blank never matches anything, not even another blank. My
   list of blanks replaces the default, and every spelling of one is blank, even a spelling that I
   meant as a real code. Names of tables and columns are always compared exactly.
5. An unmatched example is one of my values, just as I wrote it, and the column really lacks it.
6. A table that's refused leaves the index as it was.
7. A search or a check gives me an answer, unless a join would have 2^63 rows or more.
8. A program that uses the package, through any of its calls, can be released.

## Other rules
- With any mix of choices, a search for pairs doesn't read two columns whose values already show
  that they can't earn a place, unless reading them is about as quick as working that out.
- A query with no values, or only blank ones, gets no suggestions.
- `check_pair` may name one column twice, though a search never suggests that.
- A program that spells out a whole `Suggestion` may have to change when suggestions gain a figure.
