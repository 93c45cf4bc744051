# hashdir
A directory for file systems, which finds one name among millions through a shallow tree of name hashes. SPEC.md describes it.
