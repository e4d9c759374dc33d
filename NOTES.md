# Notes

## Open questions about the spec
- **Does a supervisor's recount carry figures?** The spec has supervisors post recounts, and also says
  that a sheet counts only when two clerks agree. We kept the second rule whole: a recount sets the
  station's sheet aside, and two clerks then enter the recounted one. Until they do, the station's
  voters are outstanding.
- **Are an annulled station's voters outstanding?** We say no, or a close election with one annulment
  could never be decided. To have the station vote again, a supervisor posts a recount.
- **Is a declaration final?** No allocation of the outstanding voters can change it, but a recount or
  an annulment can, since it changes what was accepted. We then publish the new verdict, even if that
  withdraws a winner. The earlier one stays on record.
- **What share, of what, and in how many regions?** The spec gives no numbers, so the administrator
  sets them before the count. A share is of the region's valid votes. A national lead is more votes
  than any other candidate, and needn't be a majority.

## Rules that must always hold
1. Every district, regional and national total is the exact sum of its accepted stations.
2. A sheet counts only when two different clerks entered the same figures, those figures add up, and
   they don't exceed the station's registered voters.
3. A winner is declared only if no allocation of the outstanding voters could change the result. The
   same goes for declaring that nobody wins.
4. However the outstanding voters vote, each candidate finishes between the best and the worst that
   observers were shown.
5. Nothing that was published or posted is ever changed or lost. A correction is a new fact.
6. Once the count is open, nobody can change the candidates, the winning rule or the register.
7. Only clerks enter sheets, and a clerk never sees figures that haven't been accepted.
