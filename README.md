# Election Night Totals
An HTTP service that adds up polling stations' results, and says when the outstanding stations can no
longer change the outcome.
