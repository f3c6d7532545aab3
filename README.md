# sessions

Deals pictures and sounds into ordered session sheets for a perception study. SPEC.md has the brief.
