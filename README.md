# One Hamster, Many Cars

A building game for a plain line-by-line TCP client. SPEC.md describes it.
