# Notes

## Open questions about the spec
- **Which devices count toward a network's islands?** The spec doesn't say. Here it's every device
  that has a port that allows the network, cabled or not. So a device that's cut off is an island of
  its own, a device that has nothing to do with the network isn't one, and a network that no port
  allows has 0 islands.
- **Does a device join all of its ports?** Here it does, as a switch would: a network passes between
  any two ports of a device that both allow it. Tags that are rewritten, routing between networks and
  spanning tree's blocked ports aren't modeled.

## Rules that must always hold
1. A strand crosses a cable exactly when both ports allow its network.
2. Wherever the two ends of a cable disagree, the picture shows a broken strand, and marks the port
   that blocks it. Nothing else is shown as broken.
3. Strands change order only inside devices, never along a cable.
4. Each network's legend entry gives the exact number of islands that it forms.
5. Ordering the strands never adds, drops or repeats one.
6. The picture never suggests a connection that isn't there: devices don't overlap, no cable runs
   through a device, and no two strands share a stretch of line.
7. A mistake in the lab's description is refused with its line number, and nothing is drawn.
