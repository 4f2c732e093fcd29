# Notes

## Open questions about the spec
- Are the blocked ditches shown? Here they are: each sits on a plot, and that plot is dry. Hidden
  ditches would leave little to reason with.
- Do plots that meet only at a corner count as connected? Here they don't.
- Does a long pass use more battery than a short one? Here every pass uses one charge.

## Rules that must always hold
1. Every pass tells me the exact number of dry plots along its whole line.
2. The field never changes once I've begun.
3. Every dry plot is joined to a blocked ditch by dry plots, side to side.
4. Every field can be worked out, with no guessing, from passes that the battery can pay for.
5. A hint uses only the passes that I've bought, and is never wrong, even if my marks are.
6. I never fly more passes than the battery allows, and never pay twice for the same line.
7. The farmer waters exactly the plots that I marked dry, and I win only if those are the dry ones.
