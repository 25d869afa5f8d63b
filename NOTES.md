# Notes

## Open questions
- **Should a thin new run replace a full older one after the deadline?** It does, once it has the
  minimum of members, since it would have won at the deadline too. So a reissue can have fewer
  members than the issue before it.
- **What format do the files have?** The spec names none. The program reads the text format in
  README.md, so GRIB or NetCDF has to be converted on its way in.
- **Does a corrected file justify a reissue?** The spec only speaks of a fuller set, so it doesn't.
  The next reissue, if there is one, uses the corrected file.

## Rules that must always hold
1. A product never mixes runs.
2. A member counts only if every hour that the product needs has fully arrived, and it counts once.
3. No product is made from fewer members than its minimum.
4. At the deadline I get the newest run with enough members, or am plainly told that the product is
   unavailable.
5. A product covers the same hours of real time, whichever run it's made from.
6. A product is issued again only for a newer run or a fuller set. It never goes back to an older
   run or to being unavailable, and a restart doesn't repeat it.
7. An issue appears whole or not at all, never changes, and lists exactly the files it was made from.
