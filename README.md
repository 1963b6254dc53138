# Interrupt Storm Quarantine Desk

An HTTP service that quarantines interrupt lines which storm. SPEC.md describes it.
