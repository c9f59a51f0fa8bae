# quotedfields

A streaming reader for comma-separated text, as a Stet package. SPEC.md says what it's for.
