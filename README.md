# One Call, Many Legs

`legs` joins a phone system's separate connection records into whole calls. SPEC.md says what it's
for.
