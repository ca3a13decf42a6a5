# Tunnel Profile Acceptance

An HTTP service that compares measured tunnel cross-sections with the design. See SPEC.md.
