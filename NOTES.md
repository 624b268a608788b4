# Notes

## Open questions about the spec
- **How hard should it look for disagreements?** Asking every registry finds the most, but discloses
  the most. So a form takes one route to each field, unless it asks for a cross-check.
- **Does a purpose permit lookups, or fields?** The spec says lookups. To keep one field from a
  purpose, list it under a lookup of its own.
- **Who vouches for a form's purpose and identifiers?** They are taken as stated. Whatever feeds the
  worker has to check that the applicant may act for that business.

## Rules that must always hold
1. No registry is asked about me unless my form's purpose permits that lookup.
2. My form never gets a field that was looked up for someone else's identifiers.
3. Every filled field shows where it came from, step by step, back to what I wrote on the form.
4. I'm told "no record" only when the registries said so, and never because one was slow or down.
5. When my sources disagree, I'm told, and see each value.
6. No registry gets larger batches, more calls at once or more calls in a period than it allows.
7. Every form gets exactly one answer, by its deadline, whatever the registries do.
