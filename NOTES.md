# Notes

## Open questions about the spec
None.

## Rules that must always hold
1. A strand crosses a cable exactly when both ports allow its network. Wherever the two disagree, the
   picture shows a broken strand, and marks the port that blocks it. Nothing else is shown as broken.
2. Strands change order only inside devices, never along a cable, and ordering them never adds, drops
   or repeats one.
3. Each network's legend entry gives the exact number of islands that it forms. If there are several,
   it lists each device that has the network in exactly one. It names both ports of each break.
4. The picture never suggests a connection that isn't there: devices don't overlap, no cable runs
   through a device, and no two strands share a stretch of line.
5. No strand is covered by an empty cable, or by one with more strands.
6. Lettering stays on the page, and clear of other lettering and of the lines. Only a tag sits on its
   strand.
7. A mistake in the lab's description is refused with its line number, and nothing is drawn.
8. Allowing the network at a fix's ports always meets the need, and no fewer ports would.
9. The report, the picture and the legend's islands always agree on whether a need is met.
10. `--check` exits with 0 only if the description has a need, and every need of every chosen network
    is met.
11. Showing less never changes what's said about the rest. `--only` and `--trim` leave a shown network
    its color, islands, breaks and fixes, and `--trim` never changes the report or the exit code.
12. Only `--trim` leaves a device out, and the devices drawn and the number left out add up to the lab's.

With `--only`, rules 1, 3 and 5 are about the networks that are shown.

## Other rules
The description:
- Naming a network that isn't declared is a mistake, and so is a range that holds no declared network.
- A network's ID isn't part of its label, so in `network #3` the `#3` is a comment and the ID is missing.
- Lines end with LF or CR LF. Any other line ending between two words is a mistake.
- A device's or a port's name can't contain an invisible mark that changes the direction of text.
- An empty description is an empty lab, and is drawn as one.
- Tags that are rewritten, routing between networks and spanning tree's blocked ports aren't modeled.

The command:
- A run reports only one error. A mistake in the description comes first, then a `--check` with no needs,
  and then the first `--only` that has a mistake. So an empty description gives "no needs" even with
  `--check --only 10`.
- A second `-o` replaces the first.

The report:
- Needs go by line, then by the order in which networks are declared, then by devices as written. A
  repeated need is listed as it was first written.
- `need all a b` gives no need if no network is declared.
- A control character in a name is shown as U+FFFD, so that it can't act on a terminal.

The picture:
- The same description always gives the same picture. The searches stop after a fixed amount of work,
  and never by the clock.
- Devices go in columns, by their distance in cables from whichever start gives the fewest crossings of
  cables, however many strands those have. When starts tie, the device that was declared first goes on
  the left.
- Ports are arranged to suit their cables, and not in the order of their names.
- Networks that exactly the same ports allow lie side by side in every cable.
- Keeping strands together comes before removing a crossing.
- Colors and legend entries follow the order in which the networks are declared. Red is only for trouble.
- A port's label lists every ID that a fix would allow there, however many. Its red breaks and its
  gray ones get a warning each, as in "blocks 105; allow 105; also blocks 18 networks".
- If the lab has needs and `--only` hides them all, the breaks are gray.
- After the report come the number of hidden networks and then the number of devices left out, each only
  if there are some.
- The legend's entries run down each column and then across. The columns are equally wide, as short as
  they can be, and together no wider than the drawing of the devices and cables.
- A count of several islands is red in the legend, whether or not a need fails.
