# Notes

## Open questions about the spec
- **What survives a crash?** The spec doesn't say. Here an office keeps its corrections and its round number, as if on disk, and loses the attempt that it was making. An office that forgot what it had accepted could let two sheets cross.
- **Does "older" mean issued earlier?** Here it means having fewer corrections. When two offices are at work at once, a slow answer can make the smaller sheet come out after the larger one.

## Rules that must always hold
1. Of any two issued sheets, one contains every correction on the other.
2. A sheet includes all the corrections that its office held when it began.
3. A sheet contains nothing that nobody submitted.
4. A sheet is issued only after a majority of all the offices have accepted that exact set.
5. A sheet that's begun after another was issued never drops a correction from it.
6. A correction that an office has taken gets onto a sheet, once that office and a majority are up.
