# Errata lists that always nest

A sewing pattern publisher issues correction sheets from several offices, with no leader, and any two sheets have to be plainly older and newer. The offices use lattice agreement: one proposes its set of corrections, and each peer accepts it or answers with the ones that it lacks. The office enlarges the set and tries again until a majority accepts.

`errata` runs the offices on a simulated network that delays, loses and repeats messages, and prints the chain of sheets with their differences. Sheets that have the same corrections are one *edition*. The *older* of two sheets is the one with fewer corrections, whichever came out first. When two offices are at work at once, an older sheet can come out later than a newer one.

## Running it

    stet build -o tmp/errata
    tmp/errata random
    tmp/errata random --offices 7 --corrections 30 --crashes 5 --loss 40 --seed 2
    tmp/errata play examples/spring.txt --timeline messages

`random` makes up submissions and crashes, and `play` reads them from a script (`-` is standard input). The seed decides what `random` makes up and what the network does, so the same seed gives the same run. `random --help` lists the options. A script names the offices, and then has a step on each line, with its time in milliseconds:

    offices Leeds Lyon Osaka
    0 Leeds submits Coat 114: cut two of the collar, not one
    0 Lyon submits Skirt 207: the hem allowance is 3 cm
    150 Osaka submits Cape 31: the hood's notch is missing
    151 Osaka crashes
    200 Lyon submits Coat 114: the pocket sits 2 cm lower
    400 Osaka restarts

That's examples/spring.txt. It prints a timeline, and then:

    Edition 1: 1 correction
      issued by Lyon at 11 ms on try 1, accepted by Lyon, Osaka
      + #2 Skirt 207: the hem allowance is 3 cm

    Edition 2: 2 corrections
      issued by Leeds at 58 ms on try 2, accepted by Leeds, Osaka
      + #1 Coat 114: cut two of the collar, not one

    Edition 3: 4 corrections
      issued by Lyon at 208 ms on try 1, accepted by Leeds, Lyon
      issued by Osaka at 441 ms on try 2, accepted by Leeds, Osaka
      + #3 Cape 31: the hood's notch is missing
      + #4 Coat 114: the pocket sits 2 cm lower

    4 sheets in 3 editions, with 4 of 4 corrections.

In a script, a comment starts with `#` and takes a whole line. Every word after `offices` names an office, and a script is refused if one of them starts with `#`.

`errata` exits with 1 for a mistake in a script, and with 2 for a bad option or a file that it can't read.

Every sheet is kept whole, so memory grows with sheets times corrections: 100,000 corrections on as many sheets take about 2 seconds and 700 MB. A large run's timeline can reach hundreds of megabytes, and `--timeline off` leaves it out. It lists every gap in every sheet, so if a fifth of those 100,000 are turned away, it's about 10 GB.

## What's proved

All of this holds for any number of offices, however submissions, crashes and restarts are timed, and however messages are delayed, lost or repeated.

**The sheets** (src/office.stet and src/cluster.stet):

- Of any two issued sheets, one contains every correction on the other.
- A sheet includes all the corrections that its office held when it began, and all that were waiting there for a sheet.
- A sheet contains every sheet that any office had issued when it began.
- A sheet contains nothing that nobody submitted.
- A sheet is issued only after more than half of all the offices have accepted that exact set.
- An office owes a correction that it took until it issues a sheet that has it, and no longer. So submitting one that's on the sheet under way issues no second sheet.
- An office that's up answers each proposal by just what it holds, which leaves out a correction that only waits for its next sheet. One that's down sends and issues nothing.
- Each try proposes all that its office holds, including all that its peers have told it that it lacks.
- The acceptance that makes a majority for an office's current try issues the sheet.

In that model nobody forges or alters a message, and a crash doesn't erase an office's corrections or its round number.

**A run** (src/simulation.stet):

- The offices take just the corrections that the scenario submits to an office that's up at that step. Steps go in order of time, and as written within one time.
- If a run ends with a majority up, each office that's up has issued every correction that it took.

Those start from the scenario as it was read or made up, and say nothing of a run that panics or never ends.

**The chain** (src/chain.stet):

- Each sheet is in just one edition, and the differences up to that edition add up to exactly that sheet.
- No correction is added twice, and an edition's size is the number added so far.
- Each edition has a sheet, and each after the first adds a correction.

Those stop at the list of editions, before it's put into words.

**A script** (src/script.stet):

- No script that's accepted has an office whose name starts with `#`.

That doesn't say that a good script is accepted, that its offices are just the words on their line, or which mistake is reported.

## What's only tested

- That a run ends, and doesn't panic. Sheets coming out at all rests on that.
- The clock and the network: that messages are passed on at all, the times that are shown, how long messages take, how many are lost or repeated, and when a silent peer is asked again.
- The rest of reading a script, including how its corrections are numbered. Reading the options, and making up a scenario from the seed.
- The printed timeline and chain, the order of the sheets within an edition, and the list of corrections that are on no sheet. One test reads the printed chain back, and compares it with each sheet in the timeline.

A script's names are checked as it's read. None of the other proved rules is checked at run time.
