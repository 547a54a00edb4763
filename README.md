# Village Mailbag Reconciliation

An HTTP service that compares nested mailbag manifests with what branch offices received, and pairs
one office's shortages with another's extras.
