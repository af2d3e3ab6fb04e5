# Bidding for the Roc

A terminal auction game. SPEC.md describes it.
