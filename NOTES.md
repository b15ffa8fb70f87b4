# Notes

## Open questions about the spec

- **A final count is short, and no reject explains it. Who loses the missing pieces?** Nobody can
  tell which steps they reached. They're treated like garments rejected at the end: pay stands, and
  the bundle is listed for checking. If they really vanished early, later steps may be paid for
  them. Recording them as rejects settles it.
- **Is the step at which a garment is rejected paid?** Yes, since the garment reached it.
- **Which pieces are contested?** Those that an operator would lose if all the other operators'
  tickets were right. If two claim 12 and 10 of 20 pieces, they're paid 10 and 8.
- **Does a bundle's "size" mean its number of pieces, or the garment's size?** It's taken as the
  number of pieces. Rates go by style and step, and not by garment size.
- **What if a bundle spans two paydays?** The program keeps nothing between runs. Earlier tickets
  stay in the file with the pieces already paid, and count against their step.

## Rules that must always hold

1. A step is never paid for more ordinary pieces than reached it.
2. A garment that's rejected later never costs me pay for an earlier step.
3. A dispute holds back only my contested pieces, and the rest of my pay goes through.
4. If we shared a bundle and our tickets fit it, each of us is paid in full.
5. A repair is paid only as far as it was authorized, and takes nothing from whoever sewed the step.
6. No ticket is lost or paid twice: each piece on it is either paid or shown as held.
7. A suggested correction changes nobody's pay until a clerk makes it.
