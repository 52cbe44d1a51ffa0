# Track Heat Seeder

An HTTP service on Postgres that seeds a track meet's events into heats and lanes. SPEC.md describes it.
