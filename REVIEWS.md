# Reviews

## 2027-01-09, of 4d8047d
One bug, and it's minor. No missed warning, hidden mark, wrong heading, crash or lost file was found.

### Bug: of a preferred mark's two equal partners, B isn't the first in the plan

    variation 0
    waypoint South
      12 35N 61 24W
    waypoint North
      12 36N 61 24W
      prefer Peak
    landmark Peak
      12 37N 61 24W
    landmark East
      12 36.1N 61 23.4W
    landmark West
      12 36.1N 61 24.6W

- **Right answer:** on the outbound card, B is East, at 080°M. East and West are mirror images about
  the sight line to Peak, so each is 0.60 nm off and crosses it at 80°. The ticket and NOTES.md say
  that B is "the first in the plan among equals".
- **What it did:** `B  280°M  West`, in the text and on the page, and East isn't on the card. West won
  for each of 28 such pairs, in either order. The plan's order decided only for pairs that lay due east
  and west. The card is still a sound position check.

### For the owner to decide
Each of these was seen. None breaks a written rule, but each could hurt. The worst is first.

1. **Should a warning say where the leg enters the margin?** It gives only the closest spot, and of
   equally close spots it may give the last. Sail from `12 35N 61 25W` to `12 35N 61 24W`, past a reef
   from `12 35.05N 61 24.1W` to `12 35.05N 61 24.9W` with `margin 150m`. The card says "92 m on the port
   beam after 0.88 nm", and lists it after a rock at 906 m. But it's already 92 m off after 181 m, and
   the card says that instead if the reef's two positions are swapped.
2. **Should a card warn of what its whole degree runs into?** Sail from `12 30N 61 24W` to
   `12 40N 61 23.93W` with `variation 0`, `speed 6kn` and `current 000 1kn`. The card says "Steer 000°C".
   That leads over a rock at `12 39.5N 61 24W` with `margin 100m`, of which it says "You pass outside".
   It also leads onto a cay whose eastern tip is at `12 38N 61 23.98W`, which it doesn't mention.
   README.md gives this limit for cautions, but it holds for warnings too, even with no current.
3. **Should a `current` line among the waypoints get a note?** Under the second of three waypoints, write
   an indented `current 270 3kn`, forgetting the `leg`. If the plan has no other `current`, it silently
   applies to every leg. At 6 kn, the first leg's heading went from 000° to 030°.
4. **Should a `prefer` that gives way get a note?** This is NOTES.md's open question. With the landmark
   beyond its `range`, another became A, and nothing was said.
5. **Should a position with no decimals get a note?** A plan that's cut short in its last line, from
   `12.5917, -61.4` to `12.5917, -61`, moves a rock on the track 23 nm, and its warning goes silently.

The limits that the owner has already settled behaved as README.md says: a sight line that clears
land by 2 m, and an entry with only its first line commented out.

### What was tried
- 6,000 random plans, with positions on a coarse grid to force ties, at the equator, 60°N, 55°S and
  across 180°. In three quarters, the headings, bearings, warnings, sides, cautions and clear views were
  checked with test/model.py's geometry, and differed only where a line passed within about half a
  metre of a shore. The rest had legs from 11 cm to thousands of miles, huge margins and latitudes to
  85°, and were checked for crashes and broken sketches.
- `prefer`: its refusals, a place listed twice, and names with accents, markup and keywords in them.
- Odd and mistyped positions, CR LF, a plan given twice, and the sample cut short at every byte.
- `--out` onto the plan by a symbolic link, a hard link and /dev/stdin, and output to a full device.
- Size: 30 legs among 85,000 corners took 1 s. 100 legs among 200,000 corners and 600 landmarks took
  18 s, and among 5,000 landmarks and 3,000 rocks, 25 s.
- The sketches weren't seen, since there was nothing to draw them with. One was read by its coordinates.
