# Notes

There are no open questions about the spec.

## Rules that must always hold
1. Of any two issued sheets, one contains every correction on the other.
2. A sheet includes all the corrections that its office held when it began.
3. A sheet contains nothing that nobody submitted.
4. A sheet is issued only after a majority of all the offices have accepted that exact set.
5. A sheet that's begun after another was issued never drops a correction from it.
6. An office issues each correction that's submitted to it while it's up, and all that that leads to, once that office and a majority are up and stay up. That's promised only once submissions stop, at every office. Only a cancel at that same office, which takes that submission back, excuses it.
7. No script that's played has an office whose name starts with `#`.
8. No sheet has a notice without the correction that it names.
9. A correction that's struck out on a sheet is never in force on a newer one.
10. A cancel takes back only that office's submissions of the correction that it names, and what only they brought in.
11. A step that can't cancel adds its timeline line, and changes nothing else.
12. No correction is in force on a sheet unless some office took a submission of that very correction, and didn't cancel it.

All of these count a notice as a correction. README.md explains the terms.

## Other rules
These are the rules that neither SPEC.md nor README.md gives.

### Offices
- An office votes on its own proposal, and its messages to itself are instant and never lost.
- An office tries again once a majority have answered without a majority accepting. It asks silent peers again after twice `--max-delay`, plus 1 ms, and keeps that pace through their outages.
- A crash loses only the attempt that an office was making, and as it restarts it begins again on all that it owes. Nobody submits again what it turned away meanwhile, though a notice that names that can still bring it in.
- An office begins a sheet only for what was submitted to it, and not for what it only holds, such as what a cancelled notice led to.
- Submitting a correction again issues another sheet, unless that office's sheet under way comes out with it, or it's already waiting there for the next. It doesn't reopen the chance to cancel what the office holds.

### The report
- What a notice brings in isn't a submission, and gets no timeline line.
- A cancel isn't numbered or counted, and its correction stays in the total.
- While all of an office's silent peers are down, the timeline leaves out its repeated proposals, unless one could arrive as late as the next restart of any office.
- A notice strikes out just what it names, even if it's struck out itself. So withdrawing a correction leaves its replacements in force.

### Scripts
- Steps may be in any order, and those for one time run as written, ahead of that time's messages. A time is from 0 to 2^56 ms. An office's crashes and restarts have to alternate.
- The same verb, number and words are the same correction. Corrections are numbered in the order they're first written, and the wording furthest up is printed, whatever the steps' times. What follows `submits` is never a notice.
- In a notice or a cancel, `#N` is `#` and any run of digits, so `#01` is `#1`, and `#0` is a correction that no earlier step has. The step's form is checked before its number, and each line that repeats a notice is checked afresh.
- An office's name is one word, and case matters. Any Unicode space but a line break parts words, and is dropped from the ends of a wording. Blank lines are skipped.
- Only a `#` at the start of a line marks a comment. One that's later in a name, or anywhere in a wording, is ordinary text.
- A line break is at the end of a line, and so is dropped, if only spaces and other line breaks lie beyond it. Lines are numbered by their newlines.
- A script that isn't UTF-8 is reported first, and then a line break inside a line, ahead of any line's other mistakes. If the offices' line both repeats a name and has one that starts with `#`, the mistake further left is reported.

### Options and sizes
- `random` restarts every office that it crashes, within `--span`.
- `random --notices` turns some of the same submissions into notices, and changes no time, office or crash. The first correction is never a notice, and no two notices are the same.
- For `--edition`, a number that's past the last edition, however large, is no such edition and not a bad option. So is `newest` in a run with no sheets.
- Runs of up to 100,000 corrections have to work, even if each replaces the last, and the time and memory that README.md gives are good enough. No larger run is refused.
