# Priority scanning radio hub

A UDP hub for radio practice. SPEC.md says what it's for.
