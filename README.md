# followme
A signaling server that tells phones and trunks which devices to ring for a call. SPEC.md describes it.
