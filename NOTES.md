# Notes

## Rules that must always hold
1. **My two endpoints never move.**
2. **My frozen atoms never move.**
3. **Every distance takes the short way across the cell's edges,** however skewed the cell is.
4. **A barrier is marked converged only when the forces left on the path that I get back meet my tolerance.**
5. **I never pay to evaluate an arrangement that hasn't changed.**
6. **The energies, barriers and dips that I get belong to the path that I get,** and not to an earlier one.
