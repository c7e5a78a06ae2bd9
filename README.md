# Consultation responses and campaigns

An HTTP service on Postgres for public consultations. SPEC.md says what it's for.
