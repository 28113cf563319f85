# Notes

## Open questions about the spec
- **What survives a crash?** The spec doesn't say. Here an office keeps its corrections and its round number, as if on disk, and loses the attempt that it was making. An office that forgot what it had accepted could let two sheets cross.
- **Does "older" mean issued earlier?** Here it means having fewer corrections. When two offices are at work at once, a slow answer can make the smaller sheet come out after the larger one. That happens in about 1 in 10 runs of `random`. To rule it out, offices would have to agree on the order of sheets, which is more than lattice agreement does.
- **How large a run has to work?** The spec gives no size. Every sheet is kept whole, so twice the corrections take four times the memory: 2.5 GB for 200,000, each on a sheet of its own. The timeline lists every gap in every sheet, which is 270 MB for 20,000 corrections if a fifth are turned away. The alternative is to keep and show only differences.
- **May a comment follow the offices' names?** Here only a whole line can be a comment, so `offices A B C # main ones` names six offices, and a majority is four. The alternative is that no name may start with `#`, which would rule out `offices #1 #2 #3`.

## Rules that must always hold
1. Of any two issued sheets, one contains every correction on the other.
2. A sheet includes all the corrections that its office held when it began.
3. A sheet contains nothing that nobody submitted.
4. A sheet is issued only after a majority of all the offices have accepted that exact set.
5. A sheet that's begun after another was issued never drops a correction from it.
6. A correction that an office has taken gets onto a sheet, once that office and a majority are up and stay up.

## Other rules
- A majority is more than half of all the offices, up or down. An office votes on its own proposal, and its messages to itself are instant and never lost.
- An office holds what it has seen in proposals and answers, and what was submitted to it once it has begun a sheet for that. It begins a sheet only for what was submitted to it.
- A correction that's submitted while its office is at work on a sheet waits for that office's next sheet. Until then the office doesn't hold it, and leaves it out of its answers and its further tries, unless it has also seen it in a proposal or an answer.
- An office tries again once a majority have answered without a majority accepting. It asks silent peers again after twice `--max-delay`, plus 1 ms, and keeps that pace through their outages.
- While all of an office's silent peers are down, the timeline leaves out its repeated proposals, unless one could arrive as late as the next restart of any office.
- An office that's down turns a submission away, and nobody submits it again. One that restarts begins again on what it hadn't issued.
- A run ends when nothing more can happen. Corrections that are on no sheet are then listed with the reason, and the exit code is still 0.
- In a script, the same wording is the same correction, and corrections are numbered in the order they're first written.
- Submitting a correction again issues another sheet, unless that office has a sheet under way that comes out with the correction on it. Then that one sheet serves for both, as the next one does if the correction is already waiting there.
- A script's steps may be in any order, and those for one time run as written, ahead of that time's messages. An office's crashes and restarts have to alternate.
- An office's name is one word, and case matters. Any Unicode space parts words, and is dropped from the ends of a wording. Blank lines and lines that start with `#` are skipped. A time is from 0 to 2^56 ms.
- `random` restarts every office that it crashes, within `--span`.
- A tab in a script is printed as a space, and any other control character as U+FFFD.
