# Notes

## Open questions about the spec
None.

## Rules that must always hold
1. Of any two issued sheets, one contains every correction on the other.
2. A sheet includes all the corrections that its office held when it began.
3. A sheet contains nothing that nobody submitted.
4. A sheet is issued only after a majority of all the offices have accepted that exact set.
5. A sheet that's begun after another was issued never drops a correction from it.
6. An office issues each correction that's submitted to it while it's up, and all that that leads to, once that office and a majority are up and stay up. That's promised only once submissions stop, at every office. Only a cancel at that same office, which takes that submission back, excuses it.
7. No script that's played has an office whose name starts with `#`.
8. No sheet has a notice without the correction that it names.
9. A correction that's struck out on a sheet is never in force on a newer one.
10. A cancel takes back only that office's submissions of the correction that it names, and what only they brought in.
11. A step that can't cancel adds its timeline line, and changes nothing else.
12. No correction is in force on a sheet unless some office took a submission of that very correction, and didn't cancel it.

A notice is a correction that withdraws or replaces another, and all of these count it as one. It leads to the correction that it names, and to whatever that leads to.

## Other rules
- A majority is more than half of all the offices, up or down. An office votes on its own proposal, and its messages to itself are instant and never lost.
- An office holds what it has seen in proposals and answers, and what waited there once it has begun a sheet for that. It begins a sheet only for what was submitted to it.
- A correction that's submitted while its office is at work on a sheet waits for that office's next sheet. Until then the office doesn't hold it, and leaves it out of its answers and its further tries, unless it has also seen it in a proposal or an answer.
- An office tries again once a majority have answered without a majority accepting. It asks silent peers again after twice `--max-delay`, plus 1 ms, and keeps that pace through their outages.
- While all of an office's silent peers are down, the timeline leaves out its repeated proposals, unless one could arrive as late as the next restart of any office.
- An office keeps its corrections and its round number through a crash, and loses only the attempt that it was making.
- An office that's down turns a submission away, and nobody submits it again, though a notice that names it can still bring it in. One that restarts begins again on what it hadn't issued.
- A correction waits at an office only while it, or a notice that leads to it, has an uncancelled submission there. What a notice brings in gets no timeline line, and isn't a submission.
- A cancel works just when the office is up, has its own uncancelled submission of that correction, and doesn't yet hold it. A notice that names it is no obstacle. It takes back all its submissions there so far. It's too late once the office holds it, even if it has been submitted again since.
- An office keeps what it holds when a notice that leads to that is cancelled, but begins no sheet for it.
- A cancel sends no message, and isn't numbered or counted. The correction keeps its number and stays in the total, and a later submission, or another office's, can still bring it onto a sheet. So can a notice, which strikes it out.
- A correction is struck out on a sheet that has a notice naming it, even if that notice is struck out too. The sheet's other corrections, except withdrawals, are in force. So withdrawing a correction leaves its replacements in force.
- Replacements in force are rivals if they go back to the same original. They all stay in force until a notice strikes them out.
- "Older" means having fewer corrections, whichever sheet came out first.
- Runs of up to 100,000 corrections have to work, even if each replaces the last, and the time and memory that README.md gives are good enough. No larger run is refused.
- A run ends when nothing more can happen. Corrections that are on no sheet are then listed with the reason, and the exit code is still 0. One is waiting if any office still has it, even through a notice, or else cancelled if a submission of it was, or else turned away.
- In a script, the same verb, number and words are the same correction, and corrections are numbered in the order they're first written. The wording that's printed is the one furthest up, whatever its time. What follows `submits` is never a notice.
- A notice has to name a correction that a line above gives at the same time or earlier, and that isn't a withdrawal. That goes for each line that repeats the notice, too. Its `#N` is `#` and any run of digits, so `#01` is `#1`, and `#0` is a correction that no earlier step has.
- `cancels #N` reads its number as a notice does, and needs the same line above, but may name a withdrawal. Its form is checked before its number.
- Submitting a correction again issues another sheet, unless that office has a sheet under way that comes out with the correction on it. Then that one sheet serves for both, as the next one does if the correction is already waiting there.
- A script's steps may be in any order, and those for one time run as written, ahead of that time's messages. An office's crashes and restarts have to alternate.
- An office's name is one word, and case matters. Any Unicode space but a line break parts words, and is dropped from the ends of a wording. Blank lines and lines that start with `#` are skipped. A time is from 0 to 2^56 ms.
- A line break is at the end of a line, and so is dropped, if only spaces and other line breaks lie beyond it. One inside a line is reported ahead of any line's other mistakes, though not ahead of a script that isn't UTF-8. Lines are numbered by their newlines.
- A comment may not follow the offices' names. A word on that line that starts with `#` is a mistake, and if the line also repeats a name, the mistake further left is reported. A `#` later in a name, or anywhere in a wording, is ordinary text, and nothing else marks a comment.
- `random` restarts every office that it crashes, within `--span`, and makes no cancels.
- `random --notices` turns some of the same submissions into notices, and changes no time, office or crash. The first correction is never a notice, and no two notices are the same.
- For `--edition`, a number that's past the last edition, however large, is no such edition and not a bad option. So is `newest` in a run with no sheets.
- A tab in a script is printed as a space, and any other control character as U+FFFD.
