# Platinum Thermometer Deviation Service

This is an HTTP service for a lab that calibrates platinum resistance thermometers. Technicians record
each thermometer's readings and attach its scanned certificates. Staff and the thermometer's customer can
then convert its resistances to temperatures, and get the table that goes on a certificate.

The service follows ITS-90, the international temperature scale, and uses its terms:

- A **fixed point** is a temperature that a lab can reproduce, such as the triple point of water or the
  freezing point of tin. A *reading* is a thermometer's measurement at one of them.
- A **ratio**, W, is a thermometer's resistance divided by its resistance at the water point. The scale
  gives an ideal thermometer's ratio, Wr, at every temperature.
- A **subrange** is a span between two fixed points, such as `water_zinc`. Once all the points that it
  requires have readings, the service *fits* a curve to the thermometer's deviation, W − Wr, and converts
  by that curve within the span.

**The scale's constants haven't been compared with the published text,** and every answer rests on them.
Check src/its90.stet against it before you issue certificates, and read
[the wrong answers that the service can't detect](#wrong-answers-that-it-cant-detect).

## From readings to a table

Build the server and start it. It listens on `HOST` and `PORT` (127.0.0.1:8080), and keeps its data in
the folder `DATA` (data/).

    stet build
    ADMIN_NAME=admin ADMIN_PASSWORD='a long password' tmp/main

In another shell, log in, register a thermometer and record its resistance at three points, water first.

    field() { sed "s/.*\"$1\":\"\([^\"]*\)\".*/\1/"; }
    token=$(curl -s 127.0.0.1:8080/login --json '{"name":"admin","password":"a long password"}' | field token)
    lab() { route=$1; shift; curl -s -H "Authorization: Bearer $token" "127.0.0.1:8080$route" "$@"; echo; }

    id=$(lab /thermometers --json '{"serial":"S-1042"}' | field id)
    lab /thermometers/$id/readings --json '{"point":"water","ohms":25.5}'
    lab /thermometers/$id/readings --json '{"point":"tin","ohms":48.2613}'
    lab /thermometers/$id/readings --json '{"point":"zinc","ohms":65.4993}'

Those points fit `water_zinc`. Look at its coefficients, convert one resistance and then a run of them,
and ask for a table.

    lab /thermometers/$id/fits
    lab "/thermometers/$id/temperature?ohms=38.25"
    lab /thermometers/$id/temperatures --json '{"ohms":[38.25,0]}'
    lab "/thermometers/$id/table?subrange=water_zinc&from_celsius=100&to_celsius=300&step=100"

The last three replies are below. Each gives the `revision` that it rests on, which is the number of the
thermometer's latest reading.

    {"serial":"S-1042","revision":3,"subrange":"water_zinc","kelvin":401.02002,"celsius":127.87002,"ratio":1.5,"water_ohms":25.5}
    {"serial":"S-1042","revision":3,"water_ohms":25.5,"items":[{"ratio":1.5,"subrange":"water_zinc","kelvin":401.02002,"celsius":127.87002},{"error":"bad_request"}]}
    {"serial":"S-1042","revision":3,"subrange":"water_zinc","water_ohms":25.5,"rows":[
      {"celsius":100.00000,"kelvin":373.15000,"ratio":1.3926802751910807,"ohms":35.51334701737256},
      {"celsius":200.00000,"kelvin":473.15000,"ratio":1.7734893903052849,"ohms":45.22397945278476},
      {"celsius":300.00000,"kelvin":573.15000,"ratio":2.142595349579061,"ohms":54.63618141426605}]}

Finally, attach the certificate. A line of text stands in for its scan here.

    echo 'Certificate for S-1042' | lab "/thermometers/$id/certificates?name=scan.txt" -H 'Content-Type: text/plain' --data-binary @-

## Wrong answers that it can't detect

The service refuses a reading that's far from plausible. It takes any other as true, so these mistakes
give wrong temperatures and tables with no warning. The figures are for the thermometer above, unless
they're for a cold point.

- **A reading is taken to be at its point's exact temperature.** Correct any ratio or ohms that were
  measured at another before you record them. That matters most at `hydrogen_17k` and `hydrogen_20k`,
  which ITS-90 also lets a lab measure near 17.0 K and 20.3 K. Uncorrected ratios from there put a
  conversion at 15 K out by about 0.1 K.
- **A slip that's still plausible is fitted,** such as 1.8962 for tin's 1.8926. At the four coldest
  points, even a doubled ratio can pass. With 0.01732 for neon's 0.00866, the ratio 0.03 goes from
  35.78 K to 33.74 K.
- **A reading that the others contradict can take over a conversion that names no subrange.** With
  1.1211 at gallium, where the other points imply 1.1181, the ratio 1.1 goes from 25.18466 °C to
  24.56077 °C, since `water_gallium` is then used. Name the subrange that you mean.
- **A slip of 0.1% or less in the resistance at water passes for drift.** 0.1% of a ratio is about 0.25 K
  at water, 0.7 K at zinc and 1.5 K at silver. Had water been 25.52 when tin and zinc were recorded,
  38.25 ohms would give 128.11573 °C, even once water was corrected to 25.5.
- **A wrong resistance at water, of any size, can go unnoticed.** A first value has nothing to be checked
  against, and the points that were divided by it agree with it. Points that were recorded as ratios
  always count, and a wrong resistance at water still scales their table's ohms.

## Routes

Anyone may join, as a customer. Staff are the admin and the technicians whom an admin appoints. They
see every thermometer, and a customer sees those that staff have assigned to their id.

| Route | Who | What it does |
|-|-|-|
| `POST /join`, `POST /login` | anyone | Takes `name` and `password`, and gives `id` and `token` |
| `POST /logout` | signed in | Ends the session |
| `PUT /password` | signed in | Takes `old_password` and `new_password`, and gives a new `token` |
| `PUT /members/:id/role` | admin | Takes `role`: `technician` or `customer` |
| `GET /healthz` | anyone | Says `ok` once the server is ready, **even while writes fail** |
| `GET /thermometers` | signed in | Lists those that the caller may see |
| `POST /thermometers` | staff | Registers one, from `serial` and a `customer` id. With none, it's the lab's own |

The rest are under `/thermometers/:id`.

| Route | Who | What it does |
|-|-|-|
| `GET` | staff, its customer | Shows its serial and customer |
| `PUT` | staff | Sets its `serial`, and its `customer` if that's given. A null makes it the lab's own |
| `POST /readings` | staff | Records a `point` and its `ohms` or `ratio`. The latest at each point counts |
| `DELETE /points/:point` | staff | Withdraws a point, by recording a reading with no ratio |
| `GET /readings` | staff, its customer | Lists every reading, oldest first |
| `GET /fits` | staff, its customer | Shows `water_ohms`, and each subrange's coefficients or why it has none |
| `GET /temperature` | staff, its customer | Converts `ohms` or a `ratio`. It may have `subrange` and `water_ohms` |
| `POST /temperatures` | staff, its customer | Converts a whole run, and saves nothing |
| `GET /table` | staff, its customer | Gives a certificate's table, and saves nothing |
| `POST /certificates?name=` | staff | Attaches the body, of up to 100 MiB |
| `GET /certificates` | staff, its customer | Lists them |
| `GET /certificates/:certificate` | staff, its customer | Downloads one |
| `DELETE /certificates/:certificate` | staff | Removes one for good, and logs it |

A list has `items` and `next`, and takes `limit` and `from` (the last page's `next`). A conversion, a run
or a table with a name that it doesn't read gets 400 `unknown_name`, whose `field` is the first such name.
NOTES.md has the finer rules and limits.

### Fixed points

A ratio is *plausible* if |W − Wr| is at most 3% of |Wr − 1|, which lets industrial sensors pass. Any
other reading gets 422 `implausible`, and isn't recorded. If an earlier release saved one, it's still
listed, and until it's replaced or withdrawn, each complete subrange that requires its point is
`inconsistent`. These ranges are rounded inward.

| Point | Kelvin | Celsius | Plausible ratios |
|-|-|-|-|
| `hydrogen` | 13.8033 | −259.3467 | above 0, up to 0.03115 |
| `hydrogen_17k` | 17.035 | −256.115 | above 0, up to 0.03222 |
| `hydrogen_20k` | 20.27 | −252.88 | above 0, up to 0.03410 |
| `neon` | 24.5561 | −248.5939 | above 0, up to 0.03819 |
| `oxygen` | 54.3584 | −218.7916 | 0.06447 to 0.11896 |
| `argon` | 83.8058 | −189.3442 | 0.19234 to 0.23938 |
| `mercury` | 234.3156 | −38.8344 | 0.83947 to 0.84881 |
| `water` | 273.16 | 0.01 | exactly 1 |
| `gallium` | 302.9146 | 29.7646 | 1.11460 to 1.12168 |
| `indium` | 429.7485 | 156.5985 | 1.59151 to 1.62809 |
| `tin` | 505.078 | 231.928 | 1.86602 to 1.91958 |
| `zinc` | 692.677 | 419.527 | 2.52185 to 2.61598 |
| `aluminum` | 933.473 | 660.323 | 3.30473 to 3.44728 |
| `silver` | 1234.93 | 961.78 | 4.18783 to 4.38501 |

### Subranges

Every subrange requires a reading at `water`. A conversion that names no subrange uses the first fitted
one below that covers the ratio. A refusal is a 422, whose `error` is `incomplete`, `inconsistent`,
`out_of_range` or `no_subrange`.

**A subrange that starts at water starts at 0.01 °C,** and not at 0 °C as in ITS-90. So it doesn't
convert an ice-point reading, and its table can't have a row at 0 °C.

| Subrange | Kelvin | Points, besides `water` | Deviation W − Wr |
|-|-|-|-|
| `water_gallium` | 273.16 to 302.9146 | `gallium` | a(W−1) |
| `mercury_gallium` | 234.3156 to 302.9146 | `mercury` `gallium` | a(W−1) + b(W−1)² |
| `water_indium` | 273.16 to 429.7485 | `indium` | a(W−1) |
| `argon_water` | 83.8058 to 273.16 | `argon` `mercury` | a(W−1) + b(W−1) ln W |
| `oxygen_water` | 54.3584 to 273.16 | those and `oxygen` | a(W−1) + b(W−1)² + c1 (ln W)² |
| `water_tin` | 273.16 to 505.078 | `indium` `tin` | a(W−1) + b(W−1)² |
| `neon_water` | 24.5561 to 273.16 | `hydrogen` `neon` `oxygen` `argon` `mercury` | a(W−1) + b(W−1)² + Σ ci (ln W)^i, to i = 3 |
| `hydrogen_water` | 13.8033 to 273.16 | those, `hydrogen_17k` and `hydrogen_20k` | a(W−1) + b(W−1)² + Σ ci (ln W)^(i+2), to i = 5 |
| `water_zinc` | 273.16 to 692.677 | `tin` `zinc` | a(W−1) + b(W−1)² |
| `water_aluminum` | 273.16 to 933.473 | those and `aluminum` | a(W−1) + b(W−1)² + c(W−1)³ |
| `water_silver` | 273.16 to 1234.93 | those and `silver` | that, and above aluminum d(W−W(Al))² |

### Ohms

A thermometer's *water resistance* is the `ohms` of its latest water reading. It has none if that reading
was a ratio or a withdrawal. Any other `ohms` are divided by it, unrounded, or by a fresh `water_ohms` that
you send for that request alone. With neither, the answer is 422 `no_water_resistance`. A reading shows its
divisor as `water_ohms`, and later water readings don't change its ratio.

The *last known* water resistance is the latest water reading in ohms, unless water has been withdrawn
since. It outlasts a water reading of `ratio` 1, but only for these two checks. While none is known,
neither check is made.

- A `water_ohms`, or a new water reading in ohms, that's more than 0.1% from it gets 422 `implausible`,
  and nothing is recorded. After a repair or a wrong first value, withdraw the water point first.
- A point is `missing` while its divisor differs from it by more than 0.1% of the larger. So after a
  correction, or that much gradual drift, record those points again.

### Runs and tables

A run's body, of up to 1 MiB, has `ohms` or `ratios`, which is a list of 1 to 10,000 numbers. It may have
`subrange` and `water_ohms`, and its query has nothing. Each value gets an item, in order, with its
temperature or else the `error` that it would get alone. So a logger's dropout to 0 spoils no other item,
though a missing or implausible divisor refuses the whole run.

A table needs `subrange`, `from_celsius`, `to_celsius` and `step`, and has 1 to 10,000 rows. They begin at
`from_celsius`, and rise by exactly `step` for as long as they don't pass `to_celsius`. A row's `ratio` is
the fitted curve's, unrounded, and its `ohms` are that times the water resistance, or null if there's none.
If any row is outside the subrange, the whole table gets 422 `out_of_range`.

## Looking after the server

No account is ever removed or reset. A customer who forgets their password joins again under another
name, and staff reassign their thermometers.

To replace an admin, restart the server with an `ADMIN_NAME` that no member has, and an `ADMIN_PASSWORD`
of at least 8 characters. That adds the new admin and makes every earlier admin a customer, in one change.
Technicians keep their role, including any whom the old admin appointed.

**A new `ADMIN_PASSWORD` alone does nothing.** If the name is taken, the password is too short or the change
can't be saved, the server still starts, with the admins and roles that it had. So check that the new admin
can log in and appoint.

Each removal of a certificate leaves this line in the log, which is standard error:

    certificate removed: CERTIFICATE_ID sha256 "HASH" thermometer THERMOMETER_ID by MEMBER_ID

## What's proved, and what's only tested

`stet prove` checks the proofs, and `stet test --scripts` runs the tests.

**These are proved:**
- A fit uses only the latest ratios at its own subrange's points, which each request looks up afresh. It
  never rests on a withdrawn point or an implausible ratio.
- A conversion succeeds only if its subrange has every required point, and both the ratio and the
  temperature lie between that subrange's ends. Any such ratio of a fitted subrange gets its temperature
  on the curve, and any other is refused with the true reason. With no subrange named, the first that
  covers the ratio is used.
- Ohms are divided by the `water_ohms` that were sent, or else by the water resistance. The two 0.1% checks
  refuse a resistance and leave out a point just when they should, give or take a part in a billion, from a
  nano-ohm to a gigaohm.
- A conversion, a run or a table takes its fits and its water resistance from the one revision that it
  gives. Each positive, finite value of a run gets what it would get alone.
- Any table that's given has just the rows that were asked for, and none outside its subrange. A row at one
  of the subrange's points has the recorded ratio. A row's ohms are its ratio times the water resistance,
  to a part in 10¹⁵, from 1e-30 to 1e30 ohms.
- A new reading has the point, and the ratio or ohms, that were sent. No route changes or removes one.
- Only staff change thermometers, readings or certificates. The step that applies a `PUT` changes a customer
  only if `customer` was given.
- Only staff and a thermometer's customer can read its records. Any other customer gets the same 404 as for
  a thermometer that doesn't exist.
- A role changes only when an admin makes someone a technician or a customer, or when adding an admin makes
  all the earlier ones customers.

**These are checked each time, and it's proved that the check is never skipped:**
- A fit is kept only if its ratios rise, and it gives back each point's temperature within 0.005 mK.
- A row is given only if its ratio and its ohms convert back to its temperature.
- A cached fit is used only if it was made from the readings that were just looked up.

**The proofs stop here:**
- They trust the server library's accounts, store and cache. They take as written the subranges, the ideal
  thermometer's ratios, the plausible ranges and the formula for a curve.
- They don't say that any readings are fitted. Code that called them all `inconsistent` would pass.
- They begin once a request has been read, and end before a reply's JSON or its error's code is written.
  Those that say a value is accepted also assume that the fits were found.
- They don't cover a reply's `serial`, or that `GET /fits` and the lists show what they looked up.
- Those of who may read trust each route to pass on the real caller. That of the 404 covers the look-ups
  in src/privacy.stet, and not how long a reply takes.
- They don't rule out a panic, which is an internal error that fails that one request.

**Everything else is only tested, including:**
- The scale's constants, each subrange's points and terms, and each plausible range.
- That good readings get the right coefficients and temperatures, and that a fitted curve never turns back.
  Each curve is checked at 500 steps, but not between them.
- That a table within a fitted subrange is given, with ratios that are right to twelve digits.
- Which refusal a bad request gets, the limits on sizes and times, and the answers at exactly 0.1%.
- That accepted changes are saved and count at once, even with several callers, and that readings and
  certificates survive crashes, power loss and disk faults.
- That a new admin and the dismissals are saved together, that a removal is logged, and that a download
  stops when its reader loses access.
- That no reply, including a list, tells a customer of another's thermometer.
- That an earlier release's data still opens. The tests save it by a stand-in for that release.
