# Notes

## Open questions
- **Which "limits on repetition" are meant?** The spec names two: no item twice, and a longest streak
  of one condition. So the researcher sets one streak, which holds for every condition. There's no
  limit on pictures or sounds in a row.
- **Does part of a spoiled session count?** We assume not. A session that's broken off is spoiled,
  none of its trials count, and another volunteer does the whole sheet.
- **May a volunteer come twice?** We assume not, even after a spoiled session. The program keeps
  nothing about people, so it's for the researcher to give each volunteer one sheet.

## Rules that must always hold
1. No volunteer meets the same item twice.
2. No condition runs longer than the streak that I allowed.
3. In each complete block of sheets, every item appears in every condition exactly equally often.
4. However few volunteers come, the sheets that they ran in the planned order are as balanced as
   that many sheets can be.
5. Replanning never alters a session that was already run, or a sheet that I've printed.
6. After sheets are spoiled or skipped, the next ones make up for what's missing.
7. No item or condition keeps coming early, or late, or after the same condition.
