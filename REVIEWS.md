# Reviews

Each review describes the service at its commit. Gaps 1, 2, 6, 8, 9 and 12 have since been settled by the
owner, and README.md says what holds now.

## 2027-01-07, at 893b5b5

**No bug found.** All of this was tried on the built server.

- **Numbers.** 40 made-up thermometers, from ideal to industrial, by every subrange, against a separate
  fit in 40 digits. About 13,000 table rows were within 0.000001 mK of it (but for water's, whose ratio
  is 1 by definition), and each converted back. Conversions were within 0.005 mK. That fit had no
  published text either, so it doesn't settle the question about the constants in NOTES.md.
- **Wild but plausible readings,** down to a ratio of 5e-324. All 45,800 tables of the curves that were
  fitted were given, with rising ratios.
- **Input.** Exponents, commas, repeated and unknown names, the ends of each number's range, a number of
  a million digits, odd file names and media types, and other lists' cursors.
- **Size.** 400 tables of 10,000 rows at once, as many runs of 10,000 values, 30,000 readings on one
  thermometer, and twelve uploads of 100 MiB at once, of which the ten that fit were kept.
- **Callers.** A stranger and another customer on each route of a thermometer, repeats by
  `Idempotency-Key`, a technician dismissed during an upload, and a customer changed during a download.
- **Storage.** A kill while 16 callers recorded and made tables: no acknowledged reading was lost, and
  each table was from its revision. A second server is refused the folder, and data from before ohms
  were kept (42df239) opens. An upload that's cut short saves nothing, and a damaged or missing scan gets
  503. If the store's own file is cut short, the server logs that and starts without the lost readings.

### For the owner to decide

README.md or NOTES.md names each of these gaps, so none counts as a bug, but each could hurt a user.
B is the thermometer with water 25.5, tin 48.2613 and zinc 65.4993 ohms. It converts 38.25 ohms to
127.87002 °C, and its table has 35.51335 ohms at 100 °C.

1. **A wrong first water resistance still spoils the fit after it's corrected.** Record B with water
   25.55, withdraw that, and record 25.5. Tin and zinc stay divided by 25.55, so 38.25 ohms gives
   128.48497 °C. The table shows the right `water_ohms`, 25.5, and has 35.46482 ohms at 100 °C. Neither
   reply warns of it. Should points be refused or flagged once their divisor has been withdrawn?
2. **A water reading of `ratio` 1 turns the 0.1% check off, as a withdrawal does.** B refuses
   `water_ohms=25.05`. After that reading it accepts it, and gives 134.90553 °C. After a withdrawal, B
   accepts water at 255 ohms, and its table has 355.13347 ohms at 100 °C. Should a new value be compared
   with the last one that was in ohms?
3. **A slip inside a bound is used, and now reaches certificates.** With 1.8962 for B's tin ratio, 38.25
   ohms gives 127.03764 °C, and the table has 35.58402 ohms at 100 °C. With 25.52 for its water, it gives
   127.56343 °C. With neon's 0.00866 doubled, the ratio 0.03 goes from 35.78 K to 33.74 K.
4. **A reading that the others contradict takes over.** Give B 1.1211 at gallium, where its other points
   imply 1.1181. With no subrange named, the ratio 1.1 goes from 25.18466 °C to 24.56077 °C, and the
   answer jumps by 0.78 K between the ratios 1.1211 and 1.1212.
5. **The scale's constants haven't been compared with the published text,** and every table rests on them.
6. **An admin can never be dismissed, and no password can be reset.** Start the server with a new
   `ADMIN_NAME`, and the old admin still logs in with full rights. The new one gets 403 `outranked` for
   changing the old one's role. So an admin who has left, or whose password has leaked, stays in.
7. **A thermometer's next customer gets all of its earlier certificates,** which may name the last one.
8. **A table can't have a row at 0 °C by a subrange that starts at water.** B's table from 0 to 400, with
   step 100, gets 422 `out_of_range`. That's likely to be the first table that someone asks for.
9. **An end row's own ohms may not convert.** Give B water at 25.501. Its row at 419.527 °C has
   65.50186860000001 ohms, and converting those gets 422 `no_subrange`. That happened for 22 of 200 water
   resistances.

## 2027-01-07, second review, at e87c4d4

**No bug found.** This looked where the review above didn't, also on the built server.

- **Accounts.** Names that differ only in case, accents or invisible characters, a `role` sent with a
  join, and changes of role by each kind of member. A logout, a new password and a dismissal each hold
  after a restart. A member who already has the name in `ADMIN_NAME` doesn't become an admin.
- **Repeats.** One `Idempotency-Key` with another thermometer, scan, member or password, and after a
  dismissal. A run that's repeated under its key uses the new fit.
- **Certificates.** The same scan three times with one copy removed, resumed and conditional downloads,
  also by another customer, and chunked, gzipped, multipart and HTML uploads. Slow transfers finish. A
  download ended about 30 s after a removal or a logout, and an upload that paused for 70 s got 408.
- **Lists.** Paging while thermometers change hands and certificates are removed skips and repeats nothing.
- **Fits.** 315 made-up cryogenic thermometers with up to 10 mK of noise were fitted in all four cold
  subranges. 3,000 thermometers that share a serial and a revision each got their own fit.
- **Storage.** A flipped bit in the store stops the start, and two swapped scans get 503. A data folder
  that's reached by a link works. When writes fail, or the store's file or folder is replaced in use, no
  acknowledged reading is lost. `/healthz` still says `ok` while every write is being refused.
- **Load.** Staff were answered within 0.1 s during a flood of runs, a flood of joins (cut off after 603),
  and 900 connections that asked for tables and never read them.

### For the owner to decide

NOTES.md names each of these gaps too, and they add to the nine above.

10. **A crash can remove a certificate with no record of which one.** Of 20 kills while four callers were
    removing certificates, seven lost log lines, 15 in all. None of those removals had been acknowledged.
    The log has the attempt's member and thermometer, but not the certificate's id or hash. No line was
    lost in ten orderly stops, or when 3,000 callers hung up. Should removals be kept in the store?
11. **A reading at the ice point doesn't convert by a subrange that starts at water.** B has 25.49898 ohms
    at 0 °C, and those get 422 `no_subrange`. An ice bath is a customer's usual check of a thermometer,
    and ITS-90 starts these subranges at 0 °C, but SPEC.md ends each at its lowest point. Gap 8 is the
    same for tables.
12. **The points near 17 K and 20.3 K are taken to be at 17.035 K and 20.27 K, and README.md doesn't say
    so.** ITS-90 also lets a lab measure them by gas thermometer, near 17.0 K and 20.3 K. With a made-up
    thermometer's ratios at just those two temperatures, `hydrogen_water` is fitted, and its ratio at
    15 K converts to 15.09253 K, with no warning. Should those readings take their temperature?
