# Reviews

## 2027-01-06, after "Take a car out of service"
**No bug found.**

### What I tried
- About 2,900 random described buildings, with zones, cars out, figures at their limits, unsorted
  passengers and times near 10^15. None disagreed without a fault, stopped or panicked. Each of 874
  shrunken cases replayed as the same story, agreed without any one passenger, and never used a car
  that was out. Six more took 18 to 60 seconds to shrink, and I didn't replay those.
- 900 runs of built-in buildings, with every pattern, six faults and up to five cars out. None was
  stopped. Taking out one of eight like cars gives the same counts and wait as deleting its line.
- Bad and repeated lists of cars, every car out, a byte-order mark, CR LF, tabs, mistyped lines,
  overlong numbers, an empty file and the same case twice in one file.
- `--save` over the input by a link, a hard link and another spelling; through links; to a missing
  folder and to standard output. Cases read from pipes, and output to a full disk.
- 100,000 passengers, generated and recorded, with a disagreement on the 6th call or the last, and
  3,000 in the largest building.

### Gaps for the owner to decide
README.md or NOTES.md names each of these, so I don't count them as bugs.

1. **Taking a zone's only car out can make the day look better, and the output doesn't say why.**
   With this z.txt, `compare --building-file z.txt` gives 39 held and a longest wait of 104.2 s.
   Adding `--out-of-service C` gives 0 held and 45.4 s, under the same label, because everybody for
   floors 6 to 9 has been replaced by other passengers. It also hides a fault: `--fault deaf-top` is
   caught on call 60, but with C out, they agree. Should such a run say so, or be refused?

       building z
       top 9
       height 3.5
       speed 2.5
       acceleration 1
       doors 3
       rush 12
       car 8 0 0-5
       car 8 0 0-5
       car 4 0 0,6-9

2. **Shrinking can take minutes, with no sign of progress, and nothing is saved until it ends.** The
   times below are from a busy machine, about twice as slow as README.md's figures suggest.
   - 26 lines of `car 100 0 0-63` (top 63, height 3.8, speed 6, acceleration 1, doors 3, rush 1000)
     compare 3,000 passengers in about a second. With `--fault overfill`, I gave up after 8 minutes.
   - Eight lines of `car 20 0 0-40` (top 40, rush 60, the rest the same) took 65 s with
     `--traffic lunch --fault overfill`.
   - `compare --building tower --out-of-service B --traffic lunch --fault overfill` took 42 s, of
     which 24 s was CPU. README.md says up to about fifteen seconds for a built-in building.

3. **A file that can't be saved loses the story too.** `--save nodir/case.txt` is only refused once
   shrinking has finished, and then the story isn't told, so all of that wait is repeated.

### Small things
- A mistyped line in a description, such as `door 3`, is taken for the first passenger. The line
  number is right, but the message says that `rush` and `car` are missing, though they follow it.
- `--seed 4294967295 --runs 2` goes on to seed 4294967296, which `--seed` refuses.

## 2027-01-06, a second review
**One small bug. I found no wrong answer.**

### Bug: in a pipe or a log, a disagreement isn't told until shrinking ends, and is lost if you give up
Input: big.txt has `building big`, `top 63`, `height 3.8`, `speed 6`, `acceleration 1`, `doors 3`,
`rush 1000` and 26 lines of `car 100 0 0-63`.

    timeout 180 liftdiff compare --building-file big.txt --fault overfill --passengers 3000 2>&1 | tee log.txt

- **The right answer** begins `big, morning, seed 1: they disagree at 0:36.0, on call 541 of 3,000`,
  which a terminal shows within three seconds. Rule 5 in NOTES.md says "When the dispatchers differ,
  I'm told". README.md warns that such a shrink may not finish in a quarter of an hour, so this line
  may be all that the engineer gets.
- **The program** printed nothing in the three minutes, and left log.txt empty. Nothing says that it
  had found a disagreement, or on which seed and call.
- A quicker way to see it, with Ctrl-C's signal, also leaves log.txt empty:
  `timeout -s INT 2 liftdiff compare --building tower --traffic lunch --fault overfill --seed 2 > log.txt`.
  A run that's left to finish loses nothing.

### What I tried
- A third simulator of my own, since a mistake that the program's two share would pass as agreement.
  It works out a moving car's floor from its braking distance. On 2,000 random described buildings,
  with zones, cars out and every fault, it matched all 1,398 summaries and all 602 stories: counts,
  waits, the table of cars, costs and timelines.
- "As before with no car out", against a build from before the ticket (f5100ae). 1,417 replays, 140
  generated runs and their 97 saved cases were the same, byte for byte.
- Faults that first show late, up to call 9,049, in built-in buildings that are overloaded because
  cars are out. The slowest that I shrank took 44 s. A million passengers in the tower agree.
- Killing or suspending a run while it shrinks, killing either Rust process, and 16 runs saving to one
  file at once. No saved file was damaged. Also a missing liftdiff.foreign, starting by a link or the
  PATH, one CPU, and closed standard streams.
- Odd file names and forms of options, and files in Latin-1 or UTF-16, or with CR alone.

### Gaps for the owner to decide
1. **"With a car full" can be 0 on the fullest day.** `compare --building flats` gives "50 with a car
   full, 10 held", and `--out-of-service A` makes that "0 with a car full, 143 held". Each of the 143
   was held because the one car was full, but only the moment at which a car is sent counts. And
   "held" leaves out those who wait behind a held call: of eight callers at once for that car's four
   seats, four have to wait, and it says "1 held".
2. **A second `--fault` silently replaces the first,** as NOTES.md allows. `--fault beeline` is
   caught, but `--fault beeline --fault short-mask` agrees, with exit code 0. A case file refuses a
   second fault.
3. **A large building needs much more memory than README.md's only figure,** which is 3 GB for half a
   million passengers in a built-in one. With no fault, big.txt takes about 1.8 GB for 20,000, and
   10 GB for 100,000.

### Small things
- If lines end in CR alone, a comment swallows the rest of the file. So
  `building office # x\rfault last-tie\r0 0 1\r` says "there are no passengers", and exits with 0.
