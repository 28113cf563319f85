# Reviews

## 2027-01-08, at 274e091 (after `cancels`)

**No bug found** in the sheets, the timeline or the reading of scripts.

### What I tried
- The 24 given cases, and README.md's three scripts. All print as given.
- 20,000 made-up scripts with 1 to 7 offices, notices, crashes, tied and unsorted times, and up to 60% of messages lost or repeated. They had about 23,000 cancels that worked and 121,000 that didn't. A separate program rebuilt each office's state from the printed messages, and checked every sheet, cancel and reason, the chain, and one `--edition` of each run. Each run was also the same without its failed cancels.
- Odd text: a byte order mark, CRLF and lone CR, control characters, bad UTF-8, an empty script, wordings that look like notices, and ten odd forms of `cancels`. Also times at and past 2^56, odd `--edition` values, a link, a folder, a full disk, and the output piped back in.
- 100,000 corrections: in order, reversed, shuffled, all rivals, half cancelled, and through an outage of 2^56 ms. The slowest of those scripts, which had 100,000 refused cancels, took 3 s.

### For the owner to decide
The first four follow NOTES.md, but could hurt a user. Each script begins with `offices A B C`, and is played with `--loss 0 --repeats 0 --max-delay 1`.

1. **Cancelling a notice can put a cancelled slip in force.** Every submission after #1 is cancelled here, and both cancels succeed. Yet edition 2 has `#2 hem 30 cm` in force, because the withdrawal brought it back with no timeline line. It also happens when another office takes the notice and cancels it. Should a cancelled notice take back what only it brought in?

       0 A submits collar
       0 A submits hem 30 cm
       0 A cancels #2
       1 A withdraws #2
       1 A cancels #3

2. **The order of two cancels decides whether a slip is published.** This is NOTES.md's open question. #2 only waits, but A "can't cancel" it, and no reason is given. #3 is then cancelled, so #2 comes out in force. With the last two lines swapped, both stay off the sheets.

       0 A submits collar
       0 A submits hem 30 cm
       0 A withdraws #2
       1 A cancels #2
       1 A cancels #3

3. **A crash ends the chance to cancel.** A can't cancel #2 while it's down, and proposes it as it restarts, so even a cancel in that same millisecond is too late. The ticket's cases ask for this.

       0 A submits collar
       0 A submits hem 30 cm
       0 A crashes
       10 A restarts
       10 A cancels #2

4. **Only `#` is refused among the offices' names.** `offices A B C // main ones` has six offices, and prints "accepted by A, B, C, //".
5. **README.md's "about 2 seconds and 700 MB" is for a few offices, and a script in order of time.** 100,000 submissions, 1,000 ms apart, took 680 MB in order, 1,080 MB grouped by office, and 1,280 MB reversed or shuffled. `random --corrections 100000 --span 100000 --timeline off` took 0.3 s with 5 offices, 3 s with 20, 29 s with 50, and 153 s with 100. The number of messages grows at about that rate, so I don't count it as a bug. Are those costs good enough too?

## 2027-01-08, at fba8470 (a second look at the same code)

**No bug found.** I looked where the review above didn't: whether every office gets its turn, `random`, and other ways of giving input.

### What I tried
- 4,000 scripts with steady streams of submissions at 2 to 7 offices, with every delay 1 ms, and about 550 more, mostly on other networks, with up to 51 offices. See case 1.
- 3,000 runs of `random`, with up to 12 offices, 90% loss, seeds of either sign, and the extremes of `--span`, `--max-delay` and `--notices`. Each timeline was turned into a script and played with the same seed. All printed the same, message for message, and none left a correction waiting.
- Every Unicode character in a wording. No control character got through. See cases 3 and 4.
- A named pipe and standard input that pause for 35 s, closed input, odd file names, a script given twice over, odd forms of a time, and repeated, misplaced and out-of-range options. `--offices` or `--corrections` of 2^56 runs out of memory, and says so.
- 100,000 corrections with a million crashes, with 99% loss, with one office, with 1 KB wordings, and with no majority while a peer comes and goes. Also one correction submitted 100,000 times, a 20 MB line, and 10,000 offices. The slowest took 9 s. The long timeline that README.md warns of took 23 s for 5 GB.

### For the owner to decide
Each script begins with `offices A B C`, and is played with `--loss 0 --repeats 0 --max-delay 1`.

1. **One busy office can hold up another's corrections for as long as it stays busy.** Every office is up here, and no message is lost:

       11 C submits hem 30 cm
       20 C withdraws #1
       0 A submits fix 0
       2 A submits fix 2

   A goes on every 2 ms, as `seq 0 2 100000 | sed 's/.*/& A submits fix &/'` writes it. Each of C's tries lacks A's latest, so C's first sheet comes out at 100,005 ms, on try 49,997. A publishes the slip at 14 ms, but the withdrawal waits at C until 100,007 ms. So 49,995 editions have the slip in force.

   I don't count it as a bug, since C follows SPEC.md and NOTES.md at each step, and every script ends. But NOTES.md's rule 6 is met only because A stops, which neither it nor README.md says. In 1,155 of the 4,000 scripts, which each had 600 ms of submissions, some sheet took over 100 tries. Uneven delays make it much rarer: on the default network, with a stream of 10,000 ms, the withdrawal was out by 322 ms for each of 200 seeds. One run with 51 offices and `--max-delay 2` still took 3,388 tries. Should rule 6 hold while submissions keep coming?

2. **`--edition newest` gives no hint of a withdrawal that never came out.** This prints `#1 hem 30 cm` as in force, and exits with 0. B and C are up, and have both accepted the withdrawal, but neither begins a sheet for it. The output is the same if an office that's down turns the withdrawal away. The ticket asks for just that edition, but staff who quote it would give the wrong hem.

       0 A submits hem 30 cm
       10 A withdraws #1
       12 A crashes

3. **Wordings that look the same can be two corrections.** Submit `hem 3 cm`, submit it again with a no-break space before `cm`, and withdraw #1. The newest edition then shows "hem 3 cm" both in force and struck out.
4. **Direction marks and Unicode's line separators are printed as U+FFFD too.** Those are U+061C, U+200E, U+200F, U+2028 to U+202E, and U+2066 to U+2069, so a pasted Arabic or Hebrew wording can come out marked. U+2028 doesn't end a line either: `0 A submits collar`, U+2028, `10 A withdraws #1` is one wording, and nothing is withdrawn.
