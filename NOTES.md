# Notes

## Open questions
SPEC.md is a brief, so these were decided without the owner.

- **In what order did the manifests arrive?** By file name, with numbers compared by value, and not
  by `publishTime`. Sorting by that would hide a cache that served an old manifest.
- **When are two segments the same one?** When they have the same Period, Representation and number.
  If the template has `$Time$` and no `$Number$`, numbers mean nothing, so the media time is used.
- **Is a tiny gap worth reporting?** Yes. The brief forbids rounding, so there's no tolerance.

## Rules that must always hold
1. Times are compared without rounding, whatever their clock rates. One tick is a difference, and
   the same instant at two rates is not.
2. Old segments that leave the front of a live window are never called missing.
3. A segment whose start time changes between manifests is always reported.
4. No gap or overlap in a timeline goes unreported, and none is made up.
5. The segments listed for a moment are the ones that play at that moment.
6. A manifest that couldn't be read never passes for a clean one.
7. No media is opened, and nothing is fetched or written.
