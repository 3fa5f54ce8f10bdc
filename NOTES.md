# Notes

## Open questions
- **What counts as memory running short?** The brief doesn't say. Here it's when the machine has
  less available than `keep_free`, or the helpers together use more than `memory_budget`.
- **Should a lookup be refused when memory is short and every helper has work?** Here it isn't: its
  helper starts anyway, since the brief says never to drop a lookup.

## Rules that must always hold
1. Nobody but me can use my dictionaries.
2. I only ever get the answer to my own lookup, and never one meant for a caller who hung up.
3. No lookup is dropped. While I stay on the line I get one answer or one clear error, even if the
   helper was shutting down when I asked.
4. There's never more than one copy of a dictionary running.
5. When memory runs short, the helper idle longest goes first, and one with work waiting is never
   chosen.
6. A helper is asked to stop before it's killed, and one that won't stop is killed.
7. A helper that keeps crashing is left to rest, and I'm told so at once.
