# Display Mode Negotiator
An HTTP service on Postgres that says which display mode a source and a monitor will agree on.
