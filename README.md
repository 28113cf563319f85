# Errata lists that always nest

A sewing pattern publisher issues *sheets*, which are lists of corrections to its patterns. It has several offices, none of them is in charge, and each can issue a sheet. Support staff need any two sheets to be plainly older and newer, so one of the two always has to contain every correction on the other.

The offices manage that by a method called lattice agreement. When a correction is submitted to an office, it proposes its whole set of corrections to the others. Each of them accepts the set, or answers with the corrections that the set lacks. The office enlarges the set and tries again until more than half of all the offices accept it, and then issues it as a sheet.

`errata` is a command that lets you watch this work. It runs the offices on a simulated network that delays, loses and repeats messages, while offices crash and restart, and it prints the sheets that come out.

## A first run

Build the command, and play one of the example scripts:

    stet build -o tmp/errata
    tmp/errata play examples/spring.txt

A script names the offices, and then has a step on each line, with its time in milliseconds. Apart from a comment, examples/spring.txt says:

    offices Leeds Lyon Osaka
    0 Leeds submits Coat 114: cut two of the collar, not one
    0 Lyon submits Skirt 207: the hem allowance is 3 cm
    150 Osaka submits Cape 31: the hood's notch is missing
    151 Osaka crashes
    200 Lyon submits Coat 114: the pocket sits 2 cm lower
    400 Osaka restarts

The command prints this report:

         0 ms  Leeds submits #1 Coat 114: cut two of the collar, not one
         0 ms  Lyon submits #2 Skirt 207: the hem allowance is 3 cm
        11 ms  Lyon issues a sheet with #2
        58 ms  Leeds issues a sheet with #1-2
       150 ms  Osaka submits #3 Cape 31: the hood's notch is missing
       151 ms  Osaka crashes
       200 ms  Lyon submits #4 Coat 114: the pocket sits 2 cm lower
       208 ms  Lyon issues a sheet with #1-4
       400 ms  Osaka restarts
       441 ms  Osaka issues a sheet with #1-4

    Edition 1: 1 correction
      issued by Lyon at 11 ms on try 1, accepted by Lyon, Osaka
      + #2 Skirt 207: the hem allowance is 3 cm

    Edition 2: 2 corrections
      issued by Leeds at 58 ms on try 2, accepted by Leeds, Osaka
      + #1 Coat 114: cut two of the collar, not one

    Edition 3: 4 corrections
      issued by Lyon at 208 ms on try 1, accepted by Leeds, Lyon
      issued by Osaka at 441 ms on try 2, accepted by Leeds, Osaka
      + #3 Cape 31: the hood's notch is missing
      + #4 Coat 114: the pocket sits 2 cm lower

    4 sheets in 3 editions, with 4 of 4 corrections.

The report begins with a *timeline* of what happened. `--timeline messages` adds each message between offices to it, and `--timeline off` leaves it out.

Then comes the *chain* of sheets, from oldest to newest. Sheets that have the same corrections are one *edition*, and its `+` lines show what it adds to the edition before. The *older* of two sheets is the one with fewer corrections, whichever came out first. When two offices are at work at once, an older sheet can come out later than a newer one.

## Runs without a script

`random` makes up the submissions and crashes:

    tmp/errata random
    tmp/errata random --offices 7 --corrections 30 --crashes 5 --loss 40 --seed 2

The seed decides what `random` makes up, and what the network does in any run, so the same seed gives the same run. `tmp/errata random --help` and `tmp/errata play --help` list the options.

## When a correction is wrong

A script can withdraw or replace a correction by its number, as examples/hem.txt does:

    offices Leeds Lyon Osaka
    0 Leeds submits cut two collars
    100 Lyon submits the hem allowance is 3 cm
    200 Leeds withdraws #1
    300 Lyon replaces #2 with the hem allowance is 4 cm

Each of the last two steps submits a *notice*, which is a correction like any other. It has to name one that a line above gives at the same time or earlier, and that isn't a withdrawal. A notice *leads to* what it names, and to what that names in turn, and brings all of that onto its sheet. Nothing leaves a sheet, so sheets still nest, but what a notice names is *struck out* for good. The report of `tmp/errata play examples/hem.txt` ends:

    Edition 3: 3 corrections
      issued by Leeds at 210 ms on try 1, accepted by Leeds, Lyon
      + #3 (withdraws #1)
      strikes out #1 cut two collars

    Edition 4: 4 corrections
      issued by Lyon at 330 ms on try 1, accepted by Lyon, Osaka
      + #4 (replaces #2) the hem allowance is 4 cm
      strikes out #2 the hem allowance is 3 cm

    4 sheets in 4 editions, with 4 of 4 corrections.

A sheet's other corrections, except withdrawals, are *in force*, which means that a reader should follow them. `--edition N` or `--edition newest` prints one edition whole, and nothing else. `tmp/errata play examples/hem.txt --edition newest` prints:

    Edition 4: 4 corrections, 1 in force
      #4 (replaces #2) the hem allowance is 4 cm

    Struck out
      #1 cut two collars
      #2 the hem allowance is 3 cm

Replacements in force that go back to the same original are *rivals*. Neither wins, so they're listed under "Rival replacements" until a notice settles it. `random --notices 30` makes about 30 in 100 of its corrections notices.

## Cancelling a correction

A correction that's submitted while its office is at work on a sheet waits there for the next one. Until then the office can cancel it, as in examples/slip.txt:

    offices Leeds Lyon Osaka
    0 Leeds submits cut two collars
    0 Leeds submits the hem is 30 cm
    1 Leeds cancels #2
    1 Leeds cancels #1

That takes back Leeds's submissions of #2 so far, but it's too late for #1. `tmp/errata play examples/slip.txt` prints:

         0 ms  Leeds submits #1 cut two collars
         0 ms  Leeds submits #2 the hem is 30 cm
         1 ms  Leeds cancels #2 the hem is 30 cm
         1 ms  Leeds can't cancel #1 cut two collars
        17 ms  Leeds issues a sheet with #1

    Edition 1: 1 correction
      issued by Leeds at 17 ms on try 1, accepted by Leeds, Lyon
      + #1 cut two collars

    On no sheet
      #2 the hem is 30 cm (cancelled)

    1 sheet in 1 edition, with 1 of 2 corrections.

It's too late once the office has proposed the correction, or has seen it in a proposal or an answer. Nor can an office cancel while it's down, or without an uncancelled submission of its own. A notice that names the correction is no obstacle.

A correction waits at an office only while it, or a notice that leads to it, has an uncancelled submission there. So cancelling a notice also takes back what only that notice brought in. What the office already holds, it keeps.

`cancels` can name any correction that a line above gives at the same time or earlier, even a withdrawal. A cancelled correction keeps its number, and can still reach a sheet if it's submitted again or elsewhere. It can also go out with a notice, struck out. `random` makes no cancels.

## Corrections that are on no sheet

A run ends when nothing more can happen. The report then lists each correction that never came out under "On no sheet", with the first of these reasons that fits:

1. It's *waiting* if some office still has it, even through a notice.
2. It's *cancelled* if a submission of it was cancelled.
3. Otherwise it was *turned away*, as every submission is while its office is down.

## More about scripts

`play -` reads the script from standard input.

A comment starts with `#` and takes a whole line. Every word after `offices` names an office, and a script is refused if one of them starts with `#`.

Only a newline ends a line. A script is refused if any line, even a comment, has a carriage return, U+000B, U+000C, U+0085, U+2028 or U+2029 inside it. At either end of a line they're dropped.

Wordings with the same words in the same order are the same, whatever spaces part them, in replacements too. The one that's written first is printed. Nothing else counts as alike. Wordings that differ in case, in how an accent is encoded or by an invisible character such as a zero-width space are two corrections, so withdrawing one leaves the other in force.

A tab is printed as a space. Any other control character is printed as U+FFFD, and so is a mark that sets the direction of text, such as a pasted Arabic or Hebrew wording may have.

## Exit codes

`errata` exits with 0 after a run, even if some corrections are on no sheet. It exits with 1 for a mistake in a script or an edition that the run doesn't have, and with 2 for a bad option or a file that it can't read.

## Limits

**A correction is promised a sheet only once submissions stop.** Until then a steadily busy office can hold up another, even with nothing down or lost, since each of the other's tries lacks the busy one's latest correction. That can leave a wrong correction in force while its withdrawal waits.

**`--edition` shows only what was issued.** A withdrawal that's on no sheet shows only in the full report, so even the newest edition can have a correction in force that someone has tried to withdraw.

**Memory grows with sheets times corrections,** since every sheet is kept whole. With a few offices and a script in order of time, 100,000 corrections on as many sheets take about 2 seconds and 700 MB, even if each replaces the last. If the script's lines are shuffled, they take about 1,300 MB.

**Time grows with the square of the number of offices.** `random --corrections 100000 --span 100000 --timeline off` takes about 0.2 seconds with 5 offices, 4 seconds with 20 and 35 seconds with 50. `--offices` can be at most 100,000, and `random --offices 100000` takes about 15 seconds for its 10 corrections.

**A large run's timeline can reach hundreds of megabytes,** so you may want `--timeline off`. The timeline lists every gap in every sheet, so it's about 10 GB if 100,000 corrections come one at a time and a fifth of them are turned away.

## What's proved

`stet prove` checks the proofs of what follows. All of it holds for any number of offices, however submissions, cancels, crashes and restarts are timed, and however messages are delayed, lost or repeated. Notices count as corrections throughout.

An office *takes* what's submitted to it while it's up. It *holds* a correction once it has proposed it, or has seen it in a proposal or an answer. One that it doesn't yet hold *only waits* there, if it or a notice that leads to it has an uncancelled submission there.

**The sheets** (src/cluster.stet):

- Of any two issued sheets, one contains every correction on the other.
- A sheet includes all the corrections that its office held when it began, and all that were waiting there.
- A sheet contains every sheet that any office had issued when it began.
- A sheet contains nothing that nobody submitted. Each correction on it has an uncancelled submission at some office, or else a notice on that sheet names it.
- No sheet has a notice without the correction that it names.
- A sheet is issued only after more than half of all the offices have accepted that exact set.

**An office** (src/office.stet and src/cluster.stet):

- It owes a sheet for each submission that it takes, until it issues one with that correction or cancels the submission, and no longer. So submitting a correction that's on the sheet under way issues no second sheet.
- When it begins a sheet, it comes to hold just what it owes and what that leads to. All else that it holds came in a proposal or an answer.
- While it's up, it answers each proposal by what it holds, and leaves out what only waits. While it's down, it sends and issues nothing.
- Each of its tries proposes all that it holds, including all that its peers have said it lacks.
- It issues the sheet as soon as a majority have accepted its current try.
- A cancel works exactly when the office is up, has its own uncancelled submission of the correction, and doesn't yet hold it.
- A cancel takes back only that office's submissions of the correction that it names, and so what only they brought in. It leaves all that's held, and sends and issues nothing.

The proofs assume that nobody forges or alters a message, and that a crash doesn't erase an office's corrections or its count of its own proposals.

**A run** (src/simulation.stet):

- Each office keeps exactly the submissions that came while it was up, less those that its own later cancels took back. Steps go in order of time, and as written within one time.
- No correction is in force on a sheet unless some office took a submission of that very correction, and didn't cancel it.
- If a run ends with a majority up, each office that's up has issued every submission that it took, and all that those lead to. That leaves out only a submission that a later cancel at that same office took back.
- A step that can't cancel changes nothing but the clock. Its line in the timeline is only tested.

Those start from the steps as they were read or made up, and say nothing of a run that panics or never ends.

**The chain** (src/chain.stet):

- Each sheet is in just one edition, and the differences up to that edition add up to exactly that sheet.
- No correction is added twice, and an edition's size is the number added so far.
- Each edition has a sheet, and each after the first adds a correction.

Those stop at the list of editions, before it's put into words.

**What's in force** (src/standing.stet):

- A sheet's struck-out corrections are just those that a notice on it names. Those in force are just the rest, except withdrawals.
- A correction that's struck out on a sheet is never in force on a newer one.
- An original's rivals are all the replacements in force that go back to it, and are listed exactly when there are two or more.
- A correction is listed as struck out under just the first edition that has a notice naming it.

Those are also about the lists and not the printed words, and don't cover which sheet is picked for printing.

**A script** (src/script.stet):

- No script that's accepted has an office whose name starts with `#`.
- In a script that's accepted, some step submits each correction that a notice names. That's also proved of what `random` makes up.

That doesn't say that a good script is accepted, that its offices are just the words on their line, or which mistake is reported.

## What's only tested

`stet test --scripts` runs the tests. They cover the following, which no proof does:

- That a run ends, and doesn't panic. Sheets coming out at all rests on that, and nothing is promised of how soon they do while submissions keep coming.
- The clock and the network: that messages are passed on at all, the times that are shown, how long messages take, how many are lost or repeated, and when a silent peer is asked again.
- The rest of reading a script, including how its corrections are numbered, which wordings are the same, which line breaks are refused, and that a notice or a cancel comes no earlier than what it names. Reading the options, and the rest of making up a scenario from the seed.
- That a whole run is the same without its steps that can't cancel.
- The printed timeline and chain, the order of the sheets within an edition, and the list of corrections that are on no sheet, with their reasons. One test reads the printed chain back, and compares it with each sheet in the timeline.
- Which edition `--edition` prints and how, and that strikes, whole sheets and rivals are listed once each and by number. One test works those out again from the printed chain's `+` lines.

A script's names are checked as it's read. That each notice names a lower number, and not a withdrawal, is checked once before a run. None of the other proved rules is checked at run time.
