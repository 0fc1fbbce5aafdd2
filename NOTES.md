# Notes

## Open questions about the spec
- **What if every pillow that has weight is missing or bad?** There's no proportion to follow, even if a pillow of weight zero did report. The command refuses to estimate, and doesn't invent weights.
- **How should the fit treat gaps in the archive?** It uses only the visits at which the course and every pillow have a good reading, and the report says how many those were. So a pillow with a short record shortens the record of all.
- **Can a reading be negative?** Taken as no: it's a logger's code such as -99.9, or drift. It's refused unless it's flagged bad.

## Rules that must always hold
1. Fitted weights are accepted only if none is negative and they add up to exactly 10,000.
2. A pillow that's missing or flagged bad has no say in the estimate, and is listed as left out.
3. The weight of such a pillow goes to the others in proportion to their weights, and the shares still add up to exactly 10,000.
4. The estimate is never below the lowest reading that was used, nor above the highest.
5. There's an estimate whenever a pillow that has weight has a good reading, and never otherwise.
6. The Python module can read the archive folder and none of my other files, and can change nothing.
