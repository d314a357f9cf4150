# Notes

## Open questions
- **Are the scale's constants right?** They were written without the published text at hand, and
  haven't been compared with it. They agree with the scale's table of reference ratios and with its
  inverse functions, which were written the same way, so compare src/its90.stet with the text before
  issuing certificates.

## Rules that must always hold
A *result* is a coefficient, a temperature or a table's row.

1. I never get a result from a subrange that lacks one of its required points. Nor does one rest on an
   implausible ratio, whenever it was recorded, or on a point whose divisor differs from the last known
   water resistance by more than 0.1% of the larger.
2. I never get a temperature or a row outside the lowest and highest points of the subrange that gave it.
3. A subrange's fit depends on its own points, and on no others.
4. A fit gives back the temperature of each of its points, and each row of a table lies on the fitted
   curve, both within the tolerance. A row's ohms, converted by the table's subrange at its revision,
   give that row's temperature.
5. Once a reading is recorded, I never get a result from an earlier fit.
6. All of a reply comes from the one revision that it gives. That goes for its fits, and for the water
   resistance that gives a table's ohms, or divides mine unless I send `water_ohms`. Each value in a run
   gets what it would get alone at that revision.
7. A recorded reading, with its ratio and its ohms, is never changed or lost.
8. Only staff change the lab's records, and no customer sees another's thermometer.
9. A thermometer's customer changes only by a request that gives `customer`.
10. Once a new admin has been added, no earlier admin has the rights of staff, unless appointed again.

## Other rules
Fits and conversions:
- The tolerance is 0.005 mK, so a point's own ratio converts to that point's temperature in all five
  decimals. Temperatures are rounded to five decimals, and coefficients aren't rounded.
- A complete subrange with plausible ratios is still `inconsistent`, and converts nothing, if they
  don't rise with temperature, if its curve turns back between its ends or very nearly does, or if it
  misses one of its points. Such readings are accepted all the same.
- A ratio just past an end point's is refused, even if its temperature would round to that point's.
- A request's `water_ohms` doesn't change which points count.
- Withdrawing a point makes a new revision, even if the point had no reading.

Bad requests:
- A ratio, a resistance or a quotient that isn't a finite number above 0 gets 400, and so does any
  ratio but 1 at the water point. In a run, such a value or quotient spoils only its own item, even if
  it's too large for a float, as 1e999 is.
- A reading, a conversion or a run gets 400 if it has both ohms and ratios, or neither, or `water_ohms`
  where nothing is divided.
- A null or blank `ratio`, `ratios`, `ohms`, `water_ohms` or `subrange` gets 400, and doesn't count as
  left out.
- An unknown name in the query of a conversion, a run or a table is reported ahead of a bad value or a
  404, and other routes ignore one. A 400, 401, 403 or 404 comes before any 422. A missing or implausible
  divisor is reported ahead of an implausible ratio or a subrange's refusal.
- A list's `limit` is from 1 to 200, and is 50 if it's left out. A `from` that isn't one of that list's
  cursors gets the first page.

Tables:
- Only the rows have to be within the subrange, so `to_celsius` may be past its end if no row is. A
  subrange that isn't fitted is reported ahead of a row that's outside it.
- A number gets 400 if it's written with more than five decimals, even zeros, or is beyond about ±9e13.
  So does a missing or malformed value, a `step` that isn't above 0, a `to_celsius` below `from_celsius`,
  or a table of too many rows.
- A row's ohms differ from its ratio times the water resistance only if that product wouldn't convert
  back. The table gets 422 `implausible` if the water resistance is so absurd that they wouldn't be a
  finite number above 0, or would have too few digits to convert back.

Thermometers, certificates and accounts:
- A thermometer is never removed, and two may share a serial, which has up to 200 bytes. One that's
  given to another customer takes all of its readings and certificates along, and the old customer's
  next request is refused.
- A certificate may be any file that isn't empty, and its name and media type have up to 255 bytes
  each. With no `Content-Type`, it's `application/octet-stream`. A thermometer's certificates may total
  1 GiB, and an upload may take 30 minutes, but ends after a minute's silence.
- A download that's under way is cut off within 30 s if its reader may no longer see the certificate,
  or if that's removed.
- A removal is logged just after it's saved, so a crash or a disk failure at that moment may lose its
  line. The log then has only the attempt, with the member and the thermometer.
- One address may make about 600 accounts an hour.
- An admin comes only from the settings `ADMIN_NAME` and `ADMIN_PASSWORD`, before any request is
  served. If an earlier release left several admins, they all stay until another is added.
