# Notes

## Open questions
- **Is the silence that ends a session counted as watching?** The spec says that a session ends when
  the silence exceeds the gap. We take that to decide *whether* it has ended, and count it only up to
  its last heartbeat, since nothing shows that anyone watched after that. The other reading would add
  the gap to the end of every session, and raise the figures.
- **Where does a viewer count, if their devices are in different regions?** We count them in the
  region where they tuned in, until they stop watching on every device. If they tune in from two
  regions in the same second, the one that the log lists first gets them.

## Rules that must always hold
1. A viewer counts at most once in any second, however many devices or duplicate signals they have.
2. A session ends exactly when the silence exceeds the allowed gap.
3. A viewer counts in every second of their sessions, and in no other.
4. Input order and thread count never change a figure.
5. In every second, the regions add up to the whole audience.
6. A log that's cut short or malformed gets an error, and never a figure.
