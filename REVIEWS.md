# Reviews

## 2027-01-06, after "Take a car out of service"
**No bug found.**

### What I tried
- About 2,900 random described buildings, with zones, cars out, figures at their limits, unsorted
  passengers and times near 10^15. None disagreed without a fault, stopped or panicked. Each of 874
  shrunken cases replayed as the same story, agreed without any one passenger, and never used a car
  that was out. Six more took 18 to 60 seconds to shrink, and I didn't replay those.
- 900 runs of built-in buildings, with every pattern, six faults and up to five cars out. None was
  stopped. Taking out one of eight like cars gives the same counts and wait as deleting its line.
- Bad and repeated lists of cars, every car out, a byte-order mark, CR LF, tabs, mistyped lines,
  overlong numbers, an empty file and the same case twice in one file.
- `--save` over the input by a link, a hard link and another spelling; through links; to a missing
  folder and to standard output. Cases read from pipes, and output to a full disk.
- 100,000 passengers, generated and recorded, with a disagreement on the 6th call or the last, and
  3,000 in the largest building.

### Gaps for the owner to decide
README.md or NOTES.md names each of these, so I don't count them as bugs.

1. **Taking a zone's only car out can make the day look better, and the output doesn't say why.**
   With this z.txt, `compare --building-file z.txt` gives 39 held and a longest wait of 104.2 s.
   Adding `--out-of-service C` gives 0 held and 45.4 s, under the same label, because everybody for
   floors 6 to 9 has been replaced by other passengers. It also hides a fault: `--fault deaf-top` is
   caught on call 60, but with C out, they agree. Should such a run say so, or be refused?

       building z
       top 9
       height 3.5
       speed 2.5
       acceleration 1
       doors 3
       rush 12
       car 8 0 0-5
       car 8 0 0-5
       car 4 0 0,6-9

2. **Shrinking can take minutes, with no sign of progress, and nothing is saved until it ends.** The
   times below are from a busy machine, about twice as slow as README.md's figures suggest.
   - 26 lines of `car 100 0 0-63` (top 63, height 3.8, speed 6, acceleration 1, doors 3, rush 1000)
     compare 3,000 passengers in about a second. With `--fault overfill`, I gave up after 8 minutes.
   - Eight lines of `car 20 0 0-40` (top 40, rush 60, the rest the same) took 65 s with
     `--traffic lunch --fault overfill`.
   - `compare --building tower --out-of-service B --traffic lunch --fault overfill` took 42 s, of
     which 24 s was CPU. README.md says up to about fifteen seconds for a built-in building.

3. **A file that can't be saved loses the story too.** `--save nodir/case.txt` is only refused once
   shrinking has finished, and then the story isn't told, so all of that wait is repeated.

### Small things
- A mistyped line in a description, such as `door 3`, is taken for the first passenger. The line
  number is right, but the message says that `rush` and `car` are missing, though they follow it.
- `--seed 4294967295 --runs 2` goes on to seed 4294967296, which `--seed` refuses.
