# framer
A Stet package that splits a serial line's bytes into frames wherever the line goes quiet. SPEC.md describes it, and NOTES.md has the rules.
