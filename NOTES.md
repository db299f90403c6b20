# Notes

## Open questions about the spec
- **Which devices count toward a network's islands?** The spec doesn't say. Here it's every device
  that has a port that allows the network, cabled or not. So a device that's cut off is an island of
  its own, a device that has nothing to do with the network isn't one, and a network that no port
  allows has 0 islands.
- **Does a device join all of its ports?** Here it does, as a switch would: a network passes between
  any two ports of a device that both allow it. Tags that are rewritten, routing between networks and
  spanning tree's blocked ports aren't modeled.
- **What if a cable's two ends want different strands together?** A cable has one order, so they can't
  always both have it. Both do if any order allows that, and otherwise one does. Keeping strands
  together comes before removing a crossing. The alternative is to part them where that saves some.
- **Should devices be placed for the fewest crossings of cables, or of strands?** Here it's cables,
  however wide. Counting strands can halve their crossings between devices, but it sends wide trunks
  around long hairpins instead.

## Rules that must always hold
1. A strand crosses a cable exactly when both ports allow its network.
2. Wherever the two ends of a cable disagree, the picture shows a broken strand, and marks the port
   that blocks it. Nothing else is shown as broken.
3. Strands change order only inside devices, never along a cable.
4. Each network's legend entry gives the exact number of islands that it forms. If there are
   several, it lists each device that has the network in exactly one. It names both ports of each break.
5. Ordering the strands never adds, drops or repeats one.
6. The picture never suggests a connection that isn't there: devices don't overlap, no cable runs
   through a device, and no two strands share a stretch of line.
7. A mistake in the lab's description is refused with its line number, and nothing is drawn.
8. Lettering stays on the page, and clear of other lettering and of the lines. Only a tag sits on its
   strand.

## Other rules
- Networks that exactly the same ports allow lie side by side in every cable.
- The same description always gives the same picture. The searches stop after a fixed amount of work,
  and never by the clock.
- Devices go in columns, by their distance in cables from whichever start gives the least clutter.
  When starts tie, the device that was declared first goes on the left.
- Ports are arranged to suit their cables, and not in the order of their names.
- Colors and legend entries follow the order in which the networks are declared. Red is only for
  trouble. Past about 30 networks the colors grow alike, and after 200 they repeat, so that only
  the tags tell networks apart.
- Naming a network that isn't declared is a mistake, and so is a range that holds no declared network.
  Only one mistake is reported on each run.
- Lines end with LF or CR LF. Any other line ending between two words is a mistake.
- A device's or a port's name can't contain an invisible mark that changes the direction of text.
- An empty description is an empty lab, and is drawn as one.
- The picture is saved whole or not at all, and `--out` is refused if it names the file that holds the
  description, whether that's FILE or standard input.
