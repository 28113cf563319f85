# Errata lists that always nest

A sewing pattern publisher issues correction sheets from several offices, with no leader, and any two sheets have to be plainly older and newer. The offices use lattice agreement: one proposes its set of corrections, and each peer accepts it or answers with the ones that it lacks. The office enlarges the set and tries again until a majority accepts.

`errata` runs the offices on a simulated network that delays, loses and repeats messages, and prints the chain of sheets with their differences. Sheets that have the same corrections are one *edition*.

## Running it

    stet build -o tmp/errata
    tmp/errata random
    tmp/errata random --offices 7 --corrections 30 --crashes 5 --loss 40 --seed 2
    tmp/errata play examples/spring.txt --timeline messages

`random` makes up submissions and crashes, and `play` reads them from a script (`-` is standard input). The same seed gives the same run, and `random --help` lists the options. A script names the offices, and then has a step on each line, with its time in milliseconds:

    offices Leeds Lyon Osaka
    0 Leeds submits Coat 114: cut two of the collar, not one
    0 Lyon submits Skirt 207: the hem allowance is 3 cm
    150 Osaka submits Cape 31: the hood's notch is missing
    151 Osaka crashes
    200 Lyon submits Coat 114: the pocket sits 2 cm lower
    400 Osaka restarts

That's examples/spring.txt. It prints a timeline, and then:

    Edition 1: 1 correction
      issued by Lyon at 11 ms on try 1, accepted by Lyon, Osaka
      + #2 Skirt 207: the hem allowance is 3 cm

    Edition 2: 2 corrections
      issued by Leeds at 58 ms on try 2, accepted by Leeds, Osaka
      + #1 Coat 114: cut two of the collar, not one

    Edition 3: 4 corrections
      issued by Lyon at 208 ms on try 1, accepted by Leeds, Lyon
      issued by Osaka at 441 ms on try 2, accepted by Leeds, Osaka
      + #3 Cape 31: the hood's notch is missing
      + #4 Coat 114: the pocket sits 2 cm lower

    4 sheets in 3 editions, with 4 of 4 corrections.

It exits with 1 for a mistake in a script, and with 2 for a bad option or a file that it can't read. Every sheet is kept whole, so memory grows with sheets times corrections: 100,000 corrections on 90,000 sheets take about 2 seconds and 600 MB.

## What's proved

These hold for any number of offices, however submissions, crashes and restarts are timed, and however messages are delayed, lost or repeated:

- Of any two issued sheets, one contains every correction on the other.
- A sheet includes all the corrections that its office held when it began.
- A sheet contains nothing that nobody submitted.
- A sheet is issued only after more than half of all the offices have accepted that exact set.

The proofs are about the offices' rules (src/office.stet) and the messages between them (src/cluster.stet). In that model nobody forges or alters a message, and a crash doesn't erase an office's corrections or its round number.

## What's only tested

- That sheets come out at all: an office issues each correction that it took, once it and a majority are up.
- That a sheet begun after another was issued contains that one.
- The simulated clock and network, reading a script, making up a scenario, and the printed chain. That each edition contains the one before is also checked on every run.
