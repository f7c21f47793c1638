# Saved Home Searches

An HTTP service on Postgres that finds the buyers whose saved searches a new or changed listing has
just begun to satisfy. SPEC.md describes it.
