# readings
A Stet package that finds Chinese or Japanese text by the sounds that someone types. SPEC.md says what it's for.
