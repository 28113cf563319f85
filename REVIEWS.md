# Reviews

## 2027-01-08, at 274e091 (after `cancels`)

**No bug found** in the sheets, the timeline or the reading of scripts.

### What I tried
- The 24 given cases, and README.md's three scripts. All print as given.
- 20,000 made-up scripts with 1 to 7 offices, notices, crashes, tied and unsorted times, and up to 60% of messages lost or repeated. They had about 23,000 cancels that worked and 121,000 that didn't. A separate program rebuilt each office's state from the printed messages, and checked every sheet, cancel and reason, the chain, and one `--edition` of each run. Each run was also the same without its failed cancels.
- Odd text: a byte order mark, CRLF and lone CR, control characters, bad UTF-8, an empty script, wordings that look like notices, and ten odd forms of `cancels`. Also times at and past 2^56, odd `--edition` values, a link, a folder, a full disk, and the output piped back in.
- 100,000 corrections: in order, reversed, shuffled, all rivals, half cancelled, and through an outage of 2^56 ms. The slowest of those scripts, which had 100,000 refused cancels, took 3 s.

### For the owner to decide
The first four follow NOTES.md, but could hurt a user. Each script begins with `offices A B C`, and is played with `--loss 0 --repeats 0 --max-delay 1`.

1. **Cancelling a notice can put a cancelled slip in force.** Every submission after #1 is cancelled here, and both cancels succeed. Yet edition 2 has `#2 hem 30 cm` in force, because the withdrawal brought it back with no timeline line. It also happens when another office takes the notice and cancels it. Should a cancelled notice take back what only it brought in?

       0 A submits collar
       0 A submits hem 30 cm
       0 A cancels #2
       1 A withdraws #2
       1 A cancels #3

2. **The order of two cancels decides whether a slip is published.** This is NOTES.md's open question. #2 only waits, but A "can't cancel" it, and no reason is given. #3 is then cancelled, so #2 comes out in force. With the last two lines swapped, both stay off the sheets.

       0 A submits collar
       0 A submits hem 30 cm
       0 A withdraws #2
       1 A cancels #2
       1 A cancels #3

3. **A crash ends the chance to cancel.** A can't cancel #2 while it's down, and proposes it as it restarts, so even a cancel in that same millisecond is too late. The ticket's cases ask for this.

       0 A submits collar
       0 A submits hem 30 cm
       0 A crashes
       10 A restarts
       10 A cancels #2

4. **Only `#` is refused among the offices' names.** `offices A B C // main ones` has six offices, and prints "accepted by A, B, C, //".
5. **README.md's "about 2 seconds and 700 MB" is for a few offices, and a script in order of time.** 100,000 submissions, 1,000 ms apart, took 680 MB in order, 1,080 MB grouped by office, and 1,280 MB reversed or shuffled. `random --corrections 100000 --span 100000 --timeline off` took 0.3 s with 5 offices, 3 s with 20, 29 s with 50, and 153 s with 100. The number of messages grows at about that rate, so I don't count it as a bug. Are those costs good enough too?
