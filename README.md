# House wiring option packs

An HTTP service on Postgres that builds each home's wiring schedule from a house type and the
buyer's options.
