# Notes

## Open questions

- **What do reports and the catalog look like?** SPEC.md gives no format, so README.md defines a
  small one that's close to SQL. Reports in another format need another lexer and parser.
- **Where does a near miss's note go?** It's printed, with its line and column, and isn't written
  into the report, since the text around a replacement has to stay exact.
- **Is an exact copy inside a near miss replaced?** No. SPEC.md says that the formula is left, so
  all of it stays as it was written until someone has settled the difference.

## Rules that must always hold

1. My report computes what it did before: expanding each substituted name gives the same
   normalized formula as the one I wrote.
2. A formula with a different filter, time window, kind of division or constant is never replaced.
3. Where matches nest, I get the largest one.
4. Everything around a replacement stays exact, byte for byte, and none of my comments is lost.
5. A formula that's one filter or constant away from a metric is left, and I'm told what differs.
6. A report is never half written. A dry run, or a mistake in the report, leaves it untouched.
7. A second run changes nothing.
