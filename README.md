# Passes Over the Paddy

A deduction game for the terminal. Fly a survey drone over a rice field, and find the dry plots from
the totals that it reports.
