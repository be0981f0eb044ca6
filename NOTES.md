# Notes

## Open questions
SPEC.md doesn't settle these. Each says what the program does for now.
- **Which layers are adjacent?** Those next to each other in order of attachment, so a slip may list
  its tower from the top down. Layers that attach at the same amount keep the slip's order.
- **What if one layer lies wholly inside another?** SPEC.md's difference is reported as it stands.
  So the overlap can be larger than the inner layer, and a gap can be reported above the inner layer
  although the outer one covers it. Such a tower always has a finding.
- **Where does a layer begin?** At a heading such as "Layer 2". In a slip with no headings, a layer
  begins where a term is given again.

## Rules that must always hold
1. A gap or an overlap is reported exactly when a layer's attachment differs from the attachment
   plus the limit of the layer below it, and its size is that exact difference.
2. If my tower is said to stack cleanly, every part of a loss from its bottom to its top falls in
   exactly one layer.
3. Where phrases overlap, the longest decides: my annual aggregate limit is never taken for a limit.
4. No amount is rounded. One that can't be held exactly is reported, and isn't used.
5. Amounts in different currencies are never added or compared.
6. A layer that lacks a term is always flagged.
7. Each finding gives the phrase and where it is in my slip.
