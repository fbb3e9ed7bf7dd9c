# Who Keeps the Photo

A photo catalog, served over HTTP and kept in Postgres. SPEC.md says what it's for.
