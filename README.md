# Braille and print together

A TCP server that mirrors one classroom page as braille cells and as print. SPEC.md describes it.
