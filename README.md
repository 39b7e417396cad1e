# Cross-Connect Authorization Portal

An HTTP service on Postgres, in which a data center's tenants request cross-connects and authorize each other's. SPEC.md is the brief, and NOTES.md has the rules.
