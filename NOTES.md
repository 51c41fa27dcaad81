# Notes

## Open questions
- **Does a quiet file in a restless folder belong in the manifest?** Taken as yes, since the spec
  asks for the largest part that agreed. The folder itself is flagged, and so is each one above it.
- **Which two passes, if none agreed on everything?** Taken as the one consecutive pair that settles
  the most paths. Branches from different pairs are never mixed, since a file that moved between
  those pairs could then be listed twice or not at all.
- **How long does a move unsettle its folders?** Taken as until two later passes agree on them, the
  first of which may be the pass that saw the move. So it also counts against every earlier pair.

## Rules that must always hold
1. A branch is called settled only if every entry in it matched in the same two consecutive passes.
2. A file that's seen moving unsettles both the folder that it left and the one that it entered.
3. Every path that any pass saw is either settled or flagged, and never both.
4. Nothing is flagged without a cause, and no other pair of passes would have settled more.
5. It never makes more passes than I allowed.
6. A file that moves during the listing is never in the manifest twice, and never missing from a
   branch that's called settled.
7. It never changes my tree, and never makes my writers wait.
