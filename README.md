# Storage Gate and Overlocks

An HTTP service for one self-storage facility. SPEC.md says what it's for.
