# Patterns for Your Yarn

An HTTP service, on Postgres, that matches knitters' leftover yarn to a designer's patterns.
