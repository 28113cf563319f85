# Notes

## Open questions about the spec
- Should a correction be cancellable while a notice that names it waits at the same office? It only waits, so the ticket for `cancels` would take it back. But the notice would then go out without it, against rule 8, or be taken back too, against rule 10. For now the office can't cancel it until each such notice has been cancelled.

## Rules that must always hold
1. Of any two issued sheets, one contains every correction on the other.
2. A sheet includes all the corrections that its office held when it began.
3. A sheet contains nothing that nobody submitted.
4. A sheet is issued only after a majority of all the offices have accepted that exact set.
5. A sheet that's begun after another was issued never drops a correction from it.
6. A correction that an office has taken gets onto a sheet, once that office and a majority are up and stay up, unless it's then cancelled there.
7. No script that's played has an office whose name starts with `#`.
8. No sheet has a notice without the correction that it names.
9. A correction that's struck out on a sheet is never in force on a newer one.
10. A cancel takes back only the correction that it names, and only at that office.
11. A step that can't cancel adds its timeline line, and changes nothing else.

A notice is a correction that withdraws or replaces another, and all of these count it as one.

## Other rules
- A majority is more than half of all the offices, up or down. An office votes on its own proposal, and its messages to itself are instant and never lost.
- An office holds what it has seen in proposals and answers, and what was submitted to it once it has begun a sheet for that. It begins a sheet only for what was submitted to it.
- A correction that's submitted while its office is at work on a sheet waits for that office's next sheet. Until then the office doesn't hold it, and leaves it out of its answers and its further tries, unless it has also seen it in a proposal or an answer.
- An office tries again once a majority have answered without a majority accepting. It asks silent peers again after twice `--max-delay`, plus 1 ms, and keeps that pace through their outages.
- While all of an office's silent peers are down, the timeline leaves out its repeated proposals, unless one could arrive as late as the next restart of any office.
- An office keeps its corrections and its round number through a crash, and loses only the attempt that it was making.
- An office that's down turns a submission away, and nobody submits it again, though a notice that names it can still bring it in. One that restarts begins again on what it hadn't issued.
- An office that takes a notice also takes, at that moment and with no timeline line, the correction that it names and whatever that names in turn. If one of those is on no sheet when the run ends, it's listed as waiting, even if it was first turned away.
- An office that's up can cancel a correction that only waits there for the next sheet, unless a notice that waits there names it. That takes back all its submissions there so far, and it can be one that only a notice brought in. It's too late once the office holds it, even if it has been submitted again since.
- Cancelling a notice leaves what the office took with it. The office still issues that, even if it had already seen it in a peer's proposal, unless it's cancelled too.
- A cancel sends no message, and isn't numbered or counted. The correction keeps its number and stays in the total, and a later submission or notice, or another office, can still bring it onto a sheet.
- A correction is struck out on a sheet that has a notice naming it, even if that notice is struck out too. The sheet's other corrections, except withdrawals, are in force. So withdrawing a correction leaves its replacements in force.
- Replacements in force are rivals if they go back to the same original. They all stay in force until a notice strikes them out.
- "Older" means having fewer corrections, whichever sheet came out first.
- Runs of up to 100,000 corrections have to work, even if each replaces the last, and the time and memory that README.md gives are good enough. No larger run is refused.
- A run ends when nothing more can happen. Corrections that are on no sheet are then listed with the reason, and the exit code is still 0. One is waiting if any office still has it, or else cancelled if any office cancelled it, or else turned away.
- In a script, the same verb, number and wording are the same correction, and corrections are numbered in the order they're first written. What follows `submits` is never a notice.
- A notice has to name a correction that a line above gives at the same time or earlier, and that isn't a withdrawal. That goes for each line that repeats the notice, too. Its `#N` is `#` and any run of digits, so `#01` is `#1`, and `#0` is a correction that no earlier step has.
- `cancels #N` reads its number as a notice does, and needs the same line above, but may name a withdrawal. Its form is checked before its number.
- Submitting a correction again issues another sheet, unless that office has a sheet under way that comes out with the correction on it. Then that one sheet serves for both, as the next one does if the correction is already waiting there.
- A script's steps may be in any order, and those for one time run as written, ahead of that time's messages. An office's crashes and restarts have to alternate.
- An office's name is one word, and case matters. Any Unicode space parts words, and is dropped from the ends of a wording. Blank lines and lines that start with `#` are skipped. A time is from 0 to 2^56 ms.
- A comment may not follow the offices' names. A word on that line that starts with `#` is a mistake, and if the line also repeats a name, the mistake further left is reported. A `#` later in a name, or anywhere in a wording, is ordinary text, and nothing else marks a comment.
- `random` restarts every office that it crashes, within `--span`, and makes no cancels.
- `random --notices` turns some of the same submissions into notices, and changes no time, office or crash. The first correction is never a notice, and no two notices are the same.
- For `--edition`, a number that's past the last edition, however large, is no such edition and not a bad option. So is `newest` in a run with no sheets.
- A tab in a script is printed as a space, and any other control character as U+FFFD.
