# Notes

## Open questions
- **Are the scale's constants right?** They were written without the published text at hand, and
  haven't been compared with it. They agree with the scale's table of reference ratios and with its
  inverse functions, which were written the same way, so compare src/its90.stet with the text before
  issuing certificates.

## Rules that must always hold
1. I never get a temperature from a subrange that lacks one of its required points.
2. I never get a temperature outside the lowest and highest points of the subrange that gave it.
3. A subrange's fit depends on its own points, and on no others.
4. A fit gives back the temperature of each of its points, within the tolerance.
5. Once a reading is recorded, I never get a coefficient or a temperature from an earlier fit.
6. A recorded reading, with its ratio and its ohms, is never changed or lost.
7. Only staff change the lab's records, and no customer sees another's thermometer.
8. I never get a coefficient or a temperature that rests on an implausible ratio, whenever it was
   recorded.
9. A thermometer's customer changes only by a request that gives `customer`.
10. Each value in a run gets what it would get alone, and all from the one revision that the reply
    gives.
11. Unless I send `water_ohms`, my ohms are divided by the water resistance of the very revision whose
    fits convert them.
12. Each row of a table lies on its subrange's fitted curve, within the tolerance. Rules 1, 2, 5 and 8
    hold for a row as they do for a conversion.
13. A table's ratios and its water resistance all come from the one revision that it gives.
14. I never get a coefficient, a temperature or a row that rests on a point whose divisor differs from
    the last known water resistance by more than 0.1% of the larger.
15. Once a new admin has been added, no earlier admin has the rights of staff, unless appointed again.
16. A row's ohms, converted by the table's subrange at its revision, give that row's temperature.

## Other rules
- The scale is ITS-90, with its fixed points, subranges and deviation functions.
- The tolerance is 0.005 mK, so a point's own ratio converts to that point's temperature in all five
  decimals.
- The water point has to be recorded, since every subrange requires it.
- A subrange ends at its lowest and highest points, so those that ITS-90 starts at 0 °C start at
  0.01 °C. The neon subrange is fitted to the hydrogen point too, but converts only down to neon's.
- A complete subrange with plausible ratios is still `inconsistent`, and converts nothing, if they
  don't rise with temperature, if its curve turns back between its ends or very nearly does, or if it
  misses one of its points. The readings are still recorded.
- The bound on a plausible ratio is the same at the four coldest points, though it's several times
  the ratio there.
- A ratio, a resistance or a quotient that isn't a finite number above 0 gets 400, and so does any
  ratio but 1 at the water point. A 400, 401, 403 or 404 comes before any 422.
- In a run, such a value or quotient spoils only its own item, even if it's too large for a float,
  as 1e999 is.
- A resistance that's exactly 0.1% from the last known water resistance is accepted, as 25.5255 is for
  25.5, and a point whose divisor is exactly that far away still counts.
- A missing or implausible divisor is reported ahead of an implausible ratio or a subrange's refusal.
- A null or blank `ratio`, `ratios`, `ohms`, `water_ohms` or `subrange` gets 400, and doesn't count as
  left out.
- A conversion of a ratio just past an end point's is refused, even if its temperature would round to
  that point's.
- One row outside the subrange refuses the whole table, which isn't cut short or extrapolated. That
  includes a row at 0 °C by a subrange that starts at water's 0.01 °C.
- Only a table's rows have to be within its subrange, so `to_celsius` may be past the end if no row
  is. A subrange that isn't fitted is reported ahead of a row that's outside it.
- A table's number gets 400 if it's written with more than five decimals, even zeros, or is beyond about
  ±9e13.
- A row's ohms are just its ratio times the water resistance, unless that product wouldn't convert back.
- A table gets 422 `implausible` if the water resistance is so absurd that a row's ohms wouldn't be a
  finite number above 0, or would have too few digits to convert back.
- An unknown name in the query of a conversion, a run or a table is reported ahead of a bad value or a
  404. Other routes ignore a query's unknown names. A `from` that isn't one of that list's cursors gets
  the first page.
- Temperatures are rounded to five decimals. Coefficients aren't rounded.
- Withdrawing a point makes a new revision, even if the point had no reading.
- A thermometer is never removed, and two may share a serial, which has up to 200 bytes.
- A thermometer with no customer is the lab's own. One that's given to another customer takes all of
  its readings and certificates along, and the old customer's next request is refused.
- A download that's under way is cut off within 30 s if its reader may no longer see the certificate,
  or if that's removed.
- A certificate may be any file that isn't empty, and its name and media type have up to 255 bytes
  each. A thermometer's certificates may total 1 GiB, and an upload may take 30 minutes, but ends
  after a minute's silence.
- A removal is logged just after it's saved, so a crash or a disk failure at that moment may lose its
  line. The log then has only the attempt, with the member and the thermometer.
- One address may make about 600 accounts an hour.
- An admin comes only from the settings `ADMIN_NAME` and `ADMIN_PASSWORD`.
