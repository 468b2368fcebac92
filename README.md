# Anywhere Will Do

A word race for hitchhikers, served over TCP. SPEC.md describes it.
