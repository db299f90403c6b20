# Reviews

## 2027-01-08, at 2a2994a: no bug found

### What I tried
- All 14 given cases, and the ticket's four pictures in a browser.
- 6,000 new random labs, some of them trees of up to 30 devices, mixing needs, `--only` and `--trim`.
  Beside the rules in test/, I checked that strands that leave together lie side by side (against every
  order, for up to 7 bunches), and that a tree's cables never cross.
- Odd text: `#`, markup and colons in names, Hebrew, Arabic and emoji, the largest ID, a backward range,
  odd line endings, a device with no ports, an empty lab, the same lab twice, and the program's own SVG.
- `--out` to the description by way of links, and to a pipe, a folder, a missing folder and a full disk.
- 17 large labs, with up to 2,000 devices or 4,094 networks, or both. The slowest run took 13 s. I drew
  the one with 2,000 devices that all allow 4,094 networks only with `--only`.

### For the owner to decide
None of these breaks a stated rule, but each could hurt a user. I saw each one.

1. **A need can be met through a host that doesn't bridge.** Cable two switches together, block 10 at
   one end, and cable a host to both with 10 on its two ports. A need for 10 between the switches gives
   "needs met: 1 of 1" and exit code 0, though a real host would pass nothing on. Should a description
   be able to say that a device doesn't bridge?
2. **`--check` passes when there's nothing to check.** An empty description, or one cut short before
   its needs, gives "needs met: 0 of 0" and exit code 0. So a job passes if the step that writes the
   description fails. Should `--check` refuse a description with no needs?
3. **A second `--only` silently replaces the first.** If a need on 20 fails, `--check --only 20 --only 10`
   exits with 0. Should the two be joined, or refused?
4. **`--trim` leaves nothing out if the switch's ports allow `all`,** since each host then blocks the
   shown network. With that change to the ticket's rack, `--only 105 --trim` is 4,980 pixels tall. Should
   a host whose breaks are in no fix be left out? That would need an exception to rule 2 in NOTES.md.
5. **Two shown networks can have the same color, even if they're the only two.** With networks 1 to 300
   declared, `--only 100,300` draws both in #223333. It follows from keeping colors under `--only`.
6. **`cat lab.txt | strands -o lab.txt` replaces the description with the picture,** and exits with 0.
   The program can't tell where a pipe's text came from. Should `--out` refuse to replace a file that
   holds a description?
7. **Many failing needs between different pairs of devices are slow.** To the fabric in test/large.sh, add
   `need all hostL-H hostM-H` for L and H from 1 to 32, with M = L + 32. `--check` takes 80 s for those
   84,992 needs. With one network for each pair it takes under a second.
