# Commit If My Friends Do

A storage engine for entangled transactions, which wait for their partners and commit as one group.
