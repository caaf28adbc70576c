# Retention and Disposal Authority

An HTTP service that stores an archive's catalog, and governs when its records may be destroyed. SPEC.md describes it.
