# Gaps in the Evidence

A case file service that matches evidence to the points a claim must prove, and describes the weak spots in short sentences suited to listening. It's an HTTP service that keeps its data in Postgres.
