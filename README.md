# strands

`strands` is for people who run many virtual networks, such as VLANs, over the same cables in a test lab.
You describe the cabling, and the networks that each port allows. It works out where each network can
really travel, and draws it in SVG as a colored strand along the cables, which is broken wherever a
cable's two ends disagree. It can also check that devices reach each other, and say which ports to change
if they don't.

## An example
This is the lab in examples/bench.txt:

    title Bench 3
    network 10 management        # An ID, such as the VLAN's, and a label if you like.
    network 20 storage

    device laptop
      port eth0 10               # A name, and the networks that the port allows.
    device switch
      port 1 10
      port 2 all
      port 3 10,20
    device server
      port eth0 10               # This end blocks 20, so its strand breaks here.
      port eth1 20               # A port needs no cable.
    device nas
      port eth0 10,20

    cable laptop:eth0 switch:1
    cable switch:2 server:eth0
    cable switch:3 nas:eth0

    need 10 laptop server nas    # Networks, a device, and the devices that it must reach.
    need 20 server nas

A network crosses a cable only if both ports allow it. An **island** is a set of devices that have a port
that allows the network, and between which it can travel. Here network 10 forms one island. Network 20
forms two, since the server has it on eth1 but is cut off from the switch and the nas. A network that no
port allows has no islands.

A **need** says that two devices must be in the same island. Build the program, and check the needs:

    stet release -o out/strands
    out/strands --check examples/bench.txt

It prints this report, and exits with 4 because a need fails:

    20 server to nas: allow at server:eth0
    needs met: 2 of 3

Then draw the lab, and open lab.svg in a browser:

    out/strands examples/bench.txt -o lab.svg

![The bench, with network 20 broken in front of the server's eth0](examples/bench.svg)

examples/lab.txt is a larger lab to try.

## Running it
    strands [FILE] [-o OUT] [--check] [--only NETWORKS]... [--trim]

With no FILE it reads standard input, and with no `-o` (or `--out`) it writes to standard output. The
picture or the report is saved whole or not at all. `--out` is refused if it names the file that holds the
description, whether that's FILE or standard input.

| Exit code | Meaning |
|-|-|
| 0 | The picture was drawn, even if a network is broken or a need fails, or the check passed. |
| 1 | The description has a mistake. |
| 2 | An option is wrong, the file can't be read, or `--check` found no needs. |
| 3 | The output can't be saved. |
| 4 | `--check` found a need that fails. |

## Describing a lab
The example has every kind of line. A port allows `all`, `none`, or a list of IDs and ranges such as
`10,20-29`. A range means the declared networks within it. A port belongs to the device above it, and other
lines can come in any order. Names have no spaces, and a device's has no colon. Cables may run in parallel,
form loops, or join two ports of one device.

Each network takes a line of its own, so `network 10 20 30` is a mistake. So is any label that has a digit
from 0 to 9, and nothing but such digits, commas, hyphens and spaces. `rack 20` and `192.168.20.0/24` are
good labels.

A word that starts with `#` begins a comment, which runs to the end of its line. But in a title or a label,
a word that starts with `#` and then a digit from 0 to 9 is part of the text. At the start of a line, or on any
other kind of line, `#3` begins a comment. So `title Rack #3 # by the window` gives the title "Rack #3".

A need's networks are one word: `all`, or IDs and ranges. On each of them, its first device must reach
each of the others. Each network and pair of devices is one need, which is met when both are in one of
that network's islands. A repeated need counts once, either way round.

## Checking the needs
`--check` writes a report in place of the picture. It has a line for each failing need, and then the count.
Each line gives the need's fix, or says "no cables join them" if there can't be one.

A need's **fix** is the fewest ports that would also have to allow the network, in the order passed from
the first device to the second. Among fixes that tie, the one whose first port was declared earliest
wins, then its second, and so on.

Each fix is worked out alone, on the lab as described, so making one may shorten another. **Making every
fix can close a loop,** which would flood a network that has no spanning tree. So check again after each one.

If the description has no needs, `--check` says so on standard error, prints and saves nothing, and exits
with 2. If it has some and `--only` hides them all, the count is 0 of 0 and the exit code is 0.
**A description that's cut short after some of its needs can't be told from a whole one,** so have your
job check that writing it succeeded.

**A need may be met, or a fix may pass, through any device, even a host,** since every device is taken to
join its ports as a switch would. Before you rely on either, check that the devices on its way really
do bridge.

## Showing fewer networks
`--only NETWORKS`, written as in a need, limits the strands, tags, warnings, legend entries and needs to
those networks, in the picture and the report alike. `--only failing` chooses the networks that have a
failing need, which may be none. Every device, port and cable is still drawn unless you add `--trim`.
The picture says how many networks are hidden, and the whole description is still checked for mistakes.

If you repeat `--only`, as in `--only failing --only 10`, each network that any of them chooses is shown,
whatever their order. A mistake in any of them is refused.

Networks keep their colors. Past about 30 networks the colors grow alike, and **after 200 they repeat, even
under `--only`.** So two shown networks can have the same color, and then only their tags tell them apart.

## Leaving out idle devices
`--trim` leaves idle devices out of the picture, with or without `--only`, and says how many. A device
is idle unless:
- one of its ports allows a shown network, even with no cable;
- one of its ports blocks a shown network, so that a strand breaks there; or
- the report names it, as one of a failing need's two devices or in a fix.

An idle device's cables go too, and so do the ports that they plugged into. Every other port and cable
stays, even if it's empty, and what remains is laid out afresh. The report and the legend's entries say
what they would without `--trim`, and it has no effect on `--check`.

**`--trim` keeps each host whose switch port allows `all`,** since any shown network then has a strand to it.

## Reading the picture
- If the lab has needs, the report's lines are under the title, with the count first.
- A port is a stack of tags, one for each network that it allows.
- A solid strand crosses its cable. A dashed one leaves the port that allows it, and stops at a
  cross in front of the port that doesn't.
- Where two cables cross, the one with fewer strands lies on top, except that a cable with no strand lies
  beneath any that has one. The strands that are shown count, broken ones too. In a tie, the cable that
  was declared later is on top.
- Each port in a fix is labeled in red with "allow" and the networks' IDs. A break is red if a fix
  names its blocking port for that network, and otherwise gray. With no needs, every break is red.
- Inside a device, each network's ports are joined. A dot is a fork, and lines that meet with no dot
  only cross.
- The legend gives each network's number of islands. It lists their devices if there's more than one
  island, and names both ports of every break. Its entries are in columns if the drawing is wide enough.

## What's proved
These hold for every lab that gets drawn or checked.

Cables and strands:
- Each cable joins two different ports, and no port has two cables.
- A network crosses a cable exactly when both ports allow it, and breaks exactly when only one does.
  Each break names the cable's two ports, blames the one that blocks, and gets one line in the legend.
- A network's number of islands is exact. Each device that has the network is in exactly one island,
  and no other device is in any. Two devices share an island exactly when the network can travel
  between them.
- However strands are reordered, a cable has one for each network that either port allows, and no
  others. No two of them change places between its ends.
- In the order of painting, each cable comes once, and no cable that has a strand comes before an empty
  one or one with more strands. Cables that tie stay in the order in which they were declared.
  Counting each cable's strands for this is only tested.

Needs and fixes:
- The report counts every need of the shown networks. It lists, in order, exactly those whose network
  can't travel between their devices.
- A check only passes if the description has a need, and every need of each chosen network is met,
  however many `--only` there are. Reading the list after each `--only` is only tested.
- Allowing the network at a fix's ports meets the need, and no fewer ports would. A need has no fix only
  if no choice of ports would meet it. Both hold for the whole lab, whatever is hidden.

Showing less:
- Hiding networks takes them off every port that's drawn, and changes no shown network's breaks or islands.
- A device is idle exactly when no shown strand reaches it, whole or broken, and the report doesn't name it.
- Leaving out the idle devices removes just them, their cables and those cables' ports, and never a
  cable that has a strand. Every other port and cable stays as it was.

The proofs share these limits:
- They take every device to join its ports as a switch would, so they don't show that traffic gets
  through a real host.
- They cover each step's answer. Apart from when a check may pass, handing that on to the next step, as
  the options ask, is only tested. So are coordinates, wording and SVG.
- They don't show that a run finishes.
- Indexes and arithmetic that aren't proved safe are checked at run time.

## What's only tested
`stet test --scripts` runs all of the tests. The scripts in test/ need Python 3.9.

### Reading and reporting
- A description means what it says, a valid one is accepted, and a mistake is reported with its line.
  That includes the needs' order and repeats, where a comment begins, and which labels are refused.
- `--only` chooses the right networks.
- A fix's ports are in order, and the right fix wins a tie. This is compared with every path in small
  random labs.
- The report's wording and the exit codes are right, and a check passes whenever it should.

### The picture
The scripts follow the lines in the pictures of 530 small random labs, some with needs or with `--only`,
200 more with `--trim`, and four with 18 or 20 devices and 26 networks.

| Part | What they check |
|-|-|
| Strands | The strands and the breaks match the description. A break is dashed, with a cross. No strands cross within a cable or leave its sheath, and no lines coincide. |
| Cables | No cable runs through a device, and the right cable is on top. No sheath, device or socket is painted over what it holds. |
| Warnings | Each port has the right warning and "allow" label, and the right breaks are red or gray. The report's lines and the key are there. |
| Legend | Each entry has the right count, devices and ports. The entries are in order, and don't overlap. |
| `--only` | Hidden networks take no room, and the others keep their colors. |
| `--trim` | The right devices, ports and cables are drawn, and the number left out is right. No break, warning or color changes, and what's left out takes no room. |
| Lettering | It stays on the page, and clear of other lettering and of the lines. This assumes a font no wider than DejaVu Sans Mono, with two columns for a Chinese character. |

### The order and the colors of strands
- Strands that leave a device by the same ports lie side by side. They do so at both ends of a cable if
  any order allows that, and otherwise at one.
- Crossings are reduced by a search, which doesn't always find the fewest. test/ordinary_lab.py fails
  if those in its three labs grow.
- No two of the first 200 networks have colors that look the same, by their distance in Oklab. This
  doesn't allow for color blindness.

### Saving
- The picture or the report is saved whole or not at all, under simulated kills, power losses and disk
  failures.
- `--out` doesn't replace the description, however the two are named. It can't tell if the description
  comes through a pipe, so `cat lab.txt | strands -o lab.txt` does replace it.

### Large labs
- Drawing 2,000 devices, or all 4,094 VLANs, takes seconds. The picture is then too large to read.
- Checking 170,000 needs between one device and 2,048 others takes under a second. Failing needs between
  many different pairs are slower: 85,000 of them among 1,024 pairs take over a minute.
