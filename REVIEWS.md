# Reviews

## 2027-01-08, at 2a2994a: no bug found

### What I tried
- All 14 given cases, and the ticket's four pictures in a browser.
- 6,000 new random labs, some of them trees of up to 30 devices, mixing needs, `--only` and `--trim`.
  Beside the rules in test/, I checked that strands that leave together lie side by side (against every
  order, for up to 7 bunches), and that a tree's cables never cross.
- Odd text: `#`, markup and colons in names, Hebrew, Arabic and emoji, the largest ID, a backward range,
  odd line endings, a device with no ports, an empty lab, the same lab twice, and the program's own SVG.
- `--out` to the description by way of links, and to a pipe, a folder, a missing folder and a full disk.
- 17 large labs, with up to 2,000 devices or 4,094 networks, or both. The slowest run took 13 s. I drew
  the one with 2,000 devices that all allow 4,094 networks only with `--only`.

### For the owner to decide
None of these breaks a stated rule, but each could hurt a user. I saw each one.

1. **A need can be met through a host that doesn't bridge.** Cable two switches together, block 10 at
   one end, and cable a host to both with 10 on its two ports. A need for 10 between the switches gives
   "needs met: 1 of 1" and exit code 0, though a real host would pass nothing on. Should a description
   be able to say that a device doesn't bridge?
2. **`--check` passes when there's nothing to check.** An empty description, or one cut short before
   its needs, gives "needs met: 0 of 0" and exit code 0. So a job passes if the step that writes the
   description fails. Should `--check` refuse a description with no needs?
3. **A second `--only` silently replaces the first.** If a need on 20 fails, `--check --only 20 --only 10`
   exits with 0. Should the two be joined, or refused?
4. **`--trim` leaves nothing out if the switch's ports allow `all`,** since each host then blocks the
   shown network. With that change to the ticket's rack, `--only 105 --trim` is 4,980 pixels tall. Should
   a host whose breaks are in no fix be left out? That would need an exception to rule 2 in NOTES.md.
5. **Two shown networks can have the same color, even if they're the only two.** With networks 1 to 300
   declared, `--only 100,300` draws both in #223333. It follows from keeping colors under `--only`.
6. **`cat lab.txt | strands -o lab.txt` replaces the description with the picture,** and exits with 0.
   The program can't tell where a pipe's text came from. Should `--out` refuse to replace a file that
   holds a description?
7. **Many failing needs between different pairs of devices are slow.** To the fabric in test/large.sh, add
   `need all hostL-H hostM-H` for L and H from 1 to 32, with M = L + 32. `--check` takes 80 s for those
   84,992 needs. With one network for each pair it takes under a second.

## 2027-01-08, at 4610d2f: no bug found

This review looked where the one above didn't. The code is the same, so its seven questions still stand.

### What I tried
- 20,000 descriptions of grids with many tied fixes, against a reader and a search written from README.md
  and NOTES.md. They had shuffled lines, odd spaces, and keywords and numbers as names. About half were
  damaged or cut short so as to hold a mistake, and each of those was refused at a line that has one.
- Both rules on strands that lie side by side, in cables too wide to try every order: 2,000 random labs
  with up to 90 networks, and 8 large ones.
- Every character that a name may hold, for valid XML, and lettering as a browser measures it, in 14
  labs with other scripts and symbols. The only overlap was the label `Ⅷ①②③™… Ⅷ①②③™…` with its count
  of islands, which is the limit on fonts that README.md gives.
- 33 large labs of other shapes, such as many separate benches, rings, meshes and a switch with 2,000
  ports. The slowest took 11 s. Fixes of nearly 4,000 ports, for 100 networks, took under 2 s.
- Closed and full standard streams, odd spellings of options and paths, 12 runs saving to one file at
  once, 31 runs killed at different moments, and a description replaced during a run.
- README.md's commands with a release build, which gives the same output as `stet build`'s.

### For the owner to decide
None of these breaks a stated rule, but each could hurt a user. I saw each one.

8. **Following every "allow" label can make a loop.** Cable a, b and c in a triangle whose six ports allow
   `none`, and add `need 10 a b c` and `need 10 b c`. The report and the picture say to allow 10 at all six
   ports, though four would meet every need. Without spanning tree, that loop would flood the network.
   README.md says that each fix is worked out alone. Should the report warn when its fixes close a loop?
9. **An undeclared network can go unchecked, with exit code 0.** `network 10 20 30` declares only 10, with
   the label "20 30", though the same list on a port means three networks. If one end of a cable allows
   `10-30` and the other `10`, then `need 10-30 a b` gives "needs met: 1 of 1". Forgetting to declare 20
   and 30 does the same. Should a label made only of numbers be refused, or the report name the networks
   that it checked?
10. **A thin cable can be almost wholly hidden behind wide ones.** Cable each of 4 leaves to each of 3
    spines with 24 networks, and to a management switch with one, and declare the management cables first.
    Between the columns, leaf4's management cable shows only as short scraps, which can't be followed by
    eye. Should thin cables be drawn over wide ones?
11. **A title or a label silently ends at a word that starts with `#`.** `title Rack #3` is drawn as
    "Rack", and `network 10 customer #1` and `network 20 customer #2` are both labeled "customer".
    README.md shows comments only by example. Should a comment need a space after its `#`?

## The owner's answers, 2027-01-08
- Questions 2, 3, 9, 10 and 11 describe faults, and README.md gives the rules that mend them. For 9, a label
  made only of numbers is refused, but a range still means the declared networks within it.
- What questions 1 and 4 to 8 describe stays as it is.
- `--trim` goes on drawing a device that only the report names.
