# Notes

## Open questions
SPEC.md is silent on these. The program takes the answer that claims less, unless a line says otherwise.

- **Does a later pass cancel a failure?** No. A failure stands until a tester retracts it and gives a reason, so a flaky test can't pass its way into the table.
- **Do stand-ins chain, or combine?** No. A borrowed pass differs from a real one in just one part, by one declaration. If A stands in for B and B for C, A says nothing about C.
- **Are stand-ins mutual?** Only if the engineer says so.
- **Are failures borrowed too?** No. A failure counts only against the combination that was tested, which then lends nothing. Its neighbor can still borrow from another that passed.
- **What is "approved"?** What has evidence, isn't excluded by a product manager, and was in the draft that a product manager published.
- **Does a new failure change the public table at once?** No. It shows in the draft as a withdrawal, and customers see it with its notice in the next edition. Until then the table still claims that combination.

## Rules that must always hold
1. We never claim a combination unless it passed, or borrows a pass by a declared stand-in.
2. A direct failure always outweighs a borrowed pass.
3. Expanding the published rows gives exactly the approved combinations. Grouping adds none and loses none.
4. Support never disappears between editions without a withdrawal notice that names the affected combinations.
5. What's published is the draft that the product manager saw, and it never changes afterward.
6. Customers learn nothing about test results, stand-ins or drafts, beyond what has been published.
7. Only testers record results, only engineers declare stand-ins, and only product managers publish.
