# Evening Order Rationing

An HTTP service that takes an evening's orders together and shares a depot's scarce stock among the
shops. SPEC.md has the brief, and NOTES.md has the rules.
