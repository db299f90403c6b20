# Notes

## Open questions about the spec
None.

## Rules that must always hold
1. A strand crosses a cable exactly when both ports allow its network.
2. Wherever the two ends of a cable disagree, the picture shows a broken strand, and marks the port
   that blocks it. Nothing else is shown as broken.
3. Strands change order only inside devices, never along a cable.
4. Each network's legend entry gives the exact number of islands that it forms. If there are
   several, it lists each device that has the network in exactly one. It names both ports of each break.
5. Ordering the strands never adds, drops or repeats one.
6. The picture never suggests a connection that isn't there: devices don't overlap, no cable runs
   through a device, and no two strands share a stretch of line.
7. A mistake in the lab's description is refused with its line number, and nothing is drawn.
8. Lettering stays on the page, and clear of other lettering and of the lines. Only a tag sits on its
   strand.
9. Allowing the network at a fix's ports always meets the need, and no fewer ports would.
10. The report, the picture and the legend's islands always agree on whether a need is met.
11. `--only` never changes a shown network's islands, breaks or fixes.
12. `--trim` never changes the report, the exit code or a network's color, and no device is left out
    without it.
13. The devices drawn and the number left out add up to the lab's devices.
14. `--check` exits with 0 only if the description has a need, and every need of every chosen network
    is met.
15. No strand is covered by an empty cable, or by one with more strands.

With `--only`, rules 1, 2, 4 and 15 are about the networks that are shown. `--trim` is no exception to any rule.

## Other rules
- A network's islands are made of every device that has a port that allows it, cabled or not. So a
  device that's cut off is an island of its own, and a network that no port allows has 0 islands.
- A device joins all of its ports, as a switch would. Tags that are rewritten, routing between networks
  and spanning tree's blocked ports aren't modeled.
- If no order of a cable keeps strands together at both of its ends, one end has its way. Keeping
  strands together comes before removing a crossing.
- Devices are placed for the fewest crossings of cables, however many strands they have.
- Needs go by line, then by the order in which networks are declared, then by devices as written. A
  repeated need, either way round, counts once, as first written.
- Among fixes that tie, the one whose first port was declared earliest wins, then its second, and so on.
- A lab has needs if their count, with every network shown, isn't 0. So `need all a b` gives none if no
  network is declared. If `--only` hides them all, the breaks are still gray.
- A port's label lists every ID that a fix would allow there, however many. Its red breaks and its
  gray ones get a warning each, as in "blocks 105; allow 105; also blocks 18 networks".
- A count of several islands is red in the legend, whether or not a need fails.
- The picture only mentions hidden networks if there are some.
- `--trim` leaves out a device unless one of its ports allows a shown network, one blocks a shown
  network, or a line of the report names it. With it go its cables, and the ports at their other ends.
  Every other port and cable stays, and what remains is laid out as if it were the whole lab.
- The number of devices left out comes after the report and the number of hidden networks, and only if
  there are some.
- A mistake in the description is reported first, then a `--check` with no needs, and then the first
  `--only` that has a mistake. So an empty description gives "no needs" even with `--only 10`.
- The report shows a control character in a name as U+FFFD, so that it can't act on a terminal.
- The legend's entries run down each column and then across. The columns are equally wide, as short as
  they can be, and together no wider than the drawing of the devices and cables.
- Networks that exactly the same ports allow lie side by side in every cable.
- The same description always gives the same picture. The searches stop after a fixed amount of work,
  and never by the clock.
- Devices go in columns, by their distance in cables from whichever start gives the least clutter.
  When starts tie, the device that was declared first goes on the left.
- Ports are arranged to suit their cables, and not in the order of their names.
- Colors and legend entries follow the order in which the networks are declared. Red is only for
  trouble. Past about 30 networks the colors grow alike, and after 200 they repeat, so that only
  the tags tell networks apart.
- Naming a network that isn't declared is a mistake, and so is a range that holds no declared network.
  Only one mistake is reported on each run.
- A network's ID isn't part of its label, so in `network #3` the `#3` is a comment and the ID is missing.
- Lines end with LF or CR LF. Any other line ending between two words is a mistake.
- A device's or a port's name can't contain an invisible mark that changes the direction of text.
- An empty description is an empty lab, and is drawn as one.
- The picture or the report is saved whole or not at all, and `--out` is refused if it names the file
  that holds the description, whether that's FILE or standard input.
