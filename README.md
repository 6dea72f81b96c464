# orient
A Stet package that turns two-way links into one-way links. SPEC.md says what it's for.
