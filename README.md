# reedsolomon
A Reed-Solomon codec for short messages, which can use a caller's confidence in each byte to repair more than its usual limit. SPEC.md describes it.
