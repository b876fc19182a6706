# Roommates' Floor Plan

An HTTP service where incoming roommates arrange their dorm room. SPEC.md describes it.
