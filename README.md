# multiindex
A collection of records with typed unique, grouped, compound and partial indexes. SPEC.md describes it.
