# Platinum Thermometer Deviation Service

An HTTP service for a calibration lab. It stores each platinum resistance thermometer's fixed-point
readings and scanned certificates, fits its ITS-90 deviation function for every subrange whose points
have all been measured, and converts resistances, in ohms or as ratios, to temperatures within those
subranges. It also gives the table of ratios and resistances that a certificate carries.

## Running it

    stet build
    ADMIN_NAME=admin ADMIN_PASSWORD='a long password' tmp/main

It listens on `HOST` and `PORT` (127.0.0.1:8080), and keeps its data in the folder `DATA` (data/).
In another shell:

    field() { sed "s/.*\"$1\":\"\([^\"]*\)\".*/\1/"; }
    token=$(curl -s 127.0.0.1:8080/login --json '{"name":"admin","password":"a long password"}' | field token)
    lab() { route=$1; shift; curl -s -H "Authorization: Bearer $token" "127.0.0.1:8080$route" "$@"; echo; }

    id=$(lab /thermometers --json '{"serial":"S-1042"}' | field id)
    lab /thermometers/$id/readings --json '{"point":"water","ohms":25.5}'
    lab /thermometers/$id/readings --json '{"point":"tin","ohms":48.2613}'
    lab /thermometers/$id/readings --json '{"point":"zinc","ohms":65.4993}'
    lab /thermometers/$id/fits
    lab "/thermometers/$id/temperature?ohms=38.25"
    lab /thermometers/$id/temperatures --json '{"ohms":[38.25,0]}'
    lab "/thermometers/$id/certificates?name=scan.pdf" -H 'Content-Type: application/pdf' --data-binary @scan.pdf

The replies to the conversion and the run are:

    {"serial":"S-1042","revision":3,"subrange":"water_zinc","kelvin":401.02002,"celsius":127.87002,"ratio":1.5,"water_ohms":25.5}
    {"serial":"S-1042","revision":3,"water_ohms":25.5,"items":[{"ratio":1.5,"subrange":"water_zinc","kelvin":401.02002,"celsius":127.87002},{"error":"bad_request"}]}

### Replacing an admin

Restart the server with an `ADMIN_NAME` that no member has, and an `ADMIN_PASSWORD` of at least 8
characters. Before any request is served, that adds the new admin and makes every earlier admin a
customer. Both are saved, or neither. Technicians keep their role, including any whom the old admin
appointed, and the new admin may appoint the old one as a technician.

**A new `ADMIN_PASSWORD` alone does nothing,** and a start that adds nobody changes no role. If the name
is taken, the password is too short or the change can't be saved, the server still starts, with the
admins that it had. So check that the new one can log in and appoint. If an earlier release left several
admins, they all stay until another is added.

## Routes

Anyone may join, as a customer. Staff are the admin and the technicians whom an admin appoints. They
see every thermometer, and a customer sees those that staff have assigned to their id. No account
is ever removed or reset. A customer who forgets their password joins again, under another name, and
staff reassign their thermometers.

| Route | Who | What it does |
|-|-|-|
| `POST /join`, `POST /login` | anyone | Takes `name` and `password`, and gives `id` and `token` |
| `POST /logout` | signed in | Ends the session |
| `PUT /password` | signed in | Takes `old_password` and `new_password`, and gives a new `token` |
| `PUT /members/:id/role` | admin | Takes `role`: `technician` or `customer` |
| `GET /healthz` | anyone | Says whether the server is ready |
| `GET /thermometers` | signed in | Lists those that the caller may see |
| `POST /thermometers` | staff | Registers one, from `serial` and an optional `customer` id |

The rest are under `/thermometers/:id`.

| Route | Who | What it does |
|-|-|-|
| `GET` | staff, its customer | Shows its serial and customer |
| `PUT` | staff | Sets its `serial`, and its `customer` if that's given. A null makes it the lab's own |
| `POST /readings` | staff | Records a `point` and its `ohms` or `ratio`. The latest at each point counts |
| `DELETE /points/:point` | staff | Withdraws a point, by recording a reading with no ratio |
| `GET /readings` | staff, its customer | Lists every reading, oldest first |
| `GET /fits` | staff, its customer | Shows `water_ohms`, and each subrange's coefficients or why it has none |
| `GET /temperature?ohms=` | staff, its customer | Converts ohms, or with `?ratio=` a ratio. Add `&subrange=` to choose one |
| `POST /temperatures` | staff, its customer | Converts a whole run, and saves nothing |
| `GET /table` | staff, its customer | Gives a certificate's table, and saves nothing |
| `POST /certificates?name=` | staff | Attaches the body, of up to 100 MiB |
| `GET /certificates` | staff, its customer | Lists them |
| `GET /certificates/:certificate` | staff, its customer | Downloads one |
| `DELETE /certificates/:certificate` | staff | Removes one for good, and logs it |

A list has `items` and `next`, and takes `limit` and `from` (the last page's `next`). Fits, conversions
and tables give the `revision` that they rest on, which is the number of the latest reading.

Each removal of a certificate leaves this line in the log, which is standard error:

    certificate removed: CERTIFICATE_ID sha256 "HASH" thermometer THERMOMETER_ID by MEMBER_ID

### Fixed points

Each reading is taken to be at its point's temperature below. **A ratio that was measured at any other
temperature must be corrected to that one before it's recorded,** and so must ohms, since a reading can't
show where it was taken. That matters most at `hydrogen_17k` and `hydrogen_20k`, which ITS-90 also lets a
lab measure near 17.0 K and 20.3 K. Uncorrected ratios from there are fitted with no warning, and put a
conversion at 15 K out by about 0.1 K.

| Point | Kelvin | Celsius |
|-|-|-|
| `hydrogen` | 13.8033 | −259.3467 |
| `hydrogen_17k` | 17.035 | −256.115 |
| `hydrogen_20k` | 20.27 | −252.88 |
| `neon` | 24.5561 | −248.5939 |
| `oxygen` | 54.3584 | −218.7916 |
| `argon` | 83.8058 | −189.3442 |
| `mercury` | 234.3156 | −38.8344 |
| `water` | 273.16 | 0.01 |
| `gallium` | 302.9146 | 29.7646 |
| `indium` | 429.7485 | 156.5985 |
| `tin` | 505.078 | 231.928 |
| `zinc` | 692.677 | 419.527 |
| `aluminum` | 933.473 | 660.323 |
| `silver` | 1234.93 | 961.78 |

### Ohms

A thermometer's *water resistance* is the `ohms` of its latest water reading, whose ratio is recorded
as 1. It has none if that reading was a ratio or a withdrawal. Any other `ohms` are divided by it,
unrounded, and the quotient is treated like any ratio. A later water reading doesn't change a ratio
that's been recorded. Each reading shows its `ohms` and, as `water_ohms`, what they were divided by.
Either is null where there's none. The reply to a conversion in ohms adds `ratio` and `water_ohms`.

Wherever `ohms` are divided, you may send a fresh `water_ohms` to divide by, for that request alone.
With neither that nor a water resistance, the answer is 422 `no_water_resistance`. Sending both ohms
and a ratio, or neither, gets 400, and so does `water_ohms` where nothing is divided.

The *last known* water resistance is the latest water reading in ohms, unless water has been withdrawn
since. So it outlasts a water reading of `ratio` 1, but only for checking, and isn't divided by then.
A `water_ohms`, or a new water reading in ohms, that's more than 0.1% from it gets 422 `implausible`,
and nothing is recorded. After a repair or a wrong first value, withdraw the water point first. While
none is known, as for a first value, there's nothing to check against.

**A point counts as unmeasured, and so is `missing`, while its latest reading's divisor and the last
known water resistance differ by more than 0.1% of the larger.** So after a correction, or after that
much gradual drift, record those points again. No reading is changed, and a conversion's `water_ohms`
doesn't change which points count. These checks have limits:

- **A slip of 0.1% or less can't be told from drift, and is still used.** 0.1% of a ratio is about 0.25 K
  at water, 0.7 K at zinc and 1.5 K at silver. Had the water above been 25.52 when tin and zinc were
  recorded, 38.25 ohms would give 128.11573 °C for 127.87002 °C, even once it was corrected to 25.5.
- A wrong water resistance of any size goes unnoticed while the points were divided by that same value.
- A point that was recorded as a ratio always counts, and so does any point while no water resistance
  is known. With only such points, a wrong water resistance still scales a table's ohms.

### Runs

A run's body, of up to 1 MiB, has `ohms` or `ratios`, which is a list of 1 to 10,000 numbers. It may
have `subrange` and `water_ohms`. Any other name there, and any name at all in the query, gets 400
`unknown_name`.

The reply's `items` has one item for each value, in order, and all are from the reply's `revision`. Its
`water_ohms` is the divisor, or null for ratios. An item has `ratio`, `subrange`, `kelvin` and
`celsius`, or else only `error`, the code that the value would get alone. So a logger's dropout to 0 is
`bad_request`, and spoils no other item. A missing or implausible divisor refuses the whole run.

### Tables

A table's query needs `subrange`, `from_celsius`, `to_celsius` and `step`, and the numbers have up to
five decimals. The rows begin at `from_celsius`, and rise by exactly `step` for as long as they don't
pass `to_celsius`. For the thermometer above:

    lab "/thermometers/$id/table?subrange=water_zinc&from_celsius=100&to_celsius=300&step=100"

    {"serial":"S-1042","revision":3,"subrange":"water_zinc","water_ohms":25.5,"rows":[
      {"celsius":100.00000,"kelvin":373.15000,"ratio":1.3926802751910807,"ohms":35.51334701737256},
      {"celsius":200.00000,"kelvin":473.15000,"ratio":1.7734893903052849,"ohms":45.22397945278476},
      {"celsius":300.00000,"kelvin":573.15000,"ratio":2.142595349579061,"ohms":54.63618141426605}]}

`ratio` is the fitted curve's, unrounded, and at one of the subrange's own points it's the one that was
recorded. `ohms` is that times the water resistance, to a part in 10¹⁵. Converted by the table's subrange
at its revision, each gives the row's temperature. With no water resistance, `ohms` and `water_ohms` are
null.

A missing, blank or malformed value gets 400. So does an unknown name (`unknown_name`), a `step` that
isn't above 0, a `to_celsius` below `from_celsius`, or more than 10,000 rows. A subrange that isn't
fitted gets the same 422 as in a conversion. **If any row is outside the subrange, the table gets 422
`out_of_range`.** So one by `water_zinc` can begin at 0.01 °C, but not at 0 °C.

### Plausible ratios

A ratio W at a point is plausible if |W − Wr| is at most 3% of |Wr − 1|, where Wr is the ideal
thermometer's ratio there. Industrial sensors are about 2% from ideal, so they pass. A reading that
isn't plausible is refused with 422 `implausible`, and isn't recorded. If an earlier release saved one,
it's still listed, and while it's the latest at its point, each complete subrange that requires the
point is `inconsistent`. **A slip inside the bound, such as 1.8962 for tin's 1.8926, can't be told from
a true reading, and is still fitted.** At the four coldest points, even a doubled ratio can pass. With
0.01732 recorded for neon's 0.00866, the ratio 0.03 goes from 35.78 K to 33.74 K. These ranges are
rounded inward to five decimals.

| Point | Plausible ratios |
|-|-|
| `hydrogen` | above 0, up to 0.03115 |
| `hydrogen_17k` | above 0, up to 0.03222 |
| `hydrogen_20k` | above 0, up to 0.03410 |
| `neon` | above 0, up to 0.03819 |
| `oxygen` | 0.06447 to 0.11896 |
| `argon` | 0.19234 to 0.23938 |
| `mercury` | 0.83947 to 0.84881 |
| `water` | exactly 1 |
| `gallium` | 1.11460 to 1.12168 |
| `indium` | 1.59151 to 1.62809 |
| `tin` | 1.86602 to 1.91958 |
| `zinc` | 2.52185 to 2.61598 |
| `aluminum` | 3.30473 to 3.44728 |
| `silver` | 4.18783 to 4.38501 |

### Subranges

A conversion that names no subrange uses the first fitted one below that covers the ratio. A refusal
is a 422, whose `error` is `incomplete`, `inconsistent`, `out_of_range` or `no_subrange`. A query with
any name but `ohms`, `water_ohms`, `ratio` and `subrange` gets 400 `unknown_name`, whose `field` is the
first such name.

| Subrange | Kelvin | Points, besides `water` | Deviation W − Wr |
|-|-|-|-|
| `water_gallium` | 273.16 to 302.9146 | `gallium` | a(W−1) |
| `mercury_gallium` | 234.3156 to 302.9146 | `mercury` `gallium` | a(W−1) + b(W−1)² |
| `water_indium` | 273.16 to 429.7485 | `indium` | a(W−1) |
| `argon_water` | 83.8058 to 273.16 | `argon` `mercury` | a(W−1) + b(W−1) ln W |
| `oxygen_water` | 54.3584 to 273.16 | those and `oxygen` | a(W−1) + b(W−1)² + c1 (ln W)² |
| `water_tin` | 273.16 to 505.078 | `indium` `tin` | a(W−1) + b(W−1)² |
| `neon_water` | 24.5561 to 273.16 | `hydrogen` `neon` `oxygen` `argon` `mercury` | a(W−1) + b(W−1)² + Σ ci (ln W)^i, to i = 3 |
| `hydrogen_water` | 13.8033 to 273.16 | those, `hydrogen_17k` and `hydrogen_20k` | a(W−1) + b(W−1)² + Σ ci (ln W)^(i+2), to i = 5 |
| `water_zinc` | 273.16 to 692.677 | `tin` `zinc` | a(W−1) + b(W−1)² |
| `water_aluminum` | 273.16 to 933.473 | those and `aluminum` | a(W−1) + b(W−1)² + c(W−1)³ |
| `water_silver` | 273.16 to 1234.93 | those and `silver` | that, and above aluminum d(W−W(Al))² |

## What's proved, and what isn't

Proved of fits:
- Fits are made from the latest reading at each point, and a withdrawn point counts as unmeasured.
  Each request looks those readings up afresh, and a new reading always becomes the latest.
- A point's ratio is left out if its divisor is more than 0.1% from the last known water resistance, and
  otherwise isn't, give or take a part in a billion. That holds from a nano-ohm to a gigaohm. A point
  with no divisor always counts, as does any while none is known.
- A subrange's fit, and whether it has one, depend only on the ratios at its own points.
- No fit or temperature rests on an implausible ratio, whenever it was recorded.

Proved of conversions and runs:
- A conversion succeeds only if its subrange has a ratio at every required point. Its result lies
  between that subrange's lowest and highest points, and its ratio between the two measured there.
- A subrange *covers* a ratio if it's fitted, and both the ratio and its temperature on the curve are
  between the subrange's ends. A covered ratio is accepted, and any other is refused with the true
  reason. With no subrange named, the first that covers it is used.
- The reply gives that subrange, that temperature in kelvin and in Celsius, and the revision it rests on.
- A run has an item for each value, in order, and all from the revision that it gives. A value that's
  finite and above 0 gets the temperature or the refusal that it would get alone, and any other gets
  `bad_request`. Once its fits have been found, only a bad divisor refuses a whole run.

Proved of ohms:
- The water resistance is the ohms of the latest water reading. The last known one is the latest water
  reading in ohms, unless water has been withdrawn since.
- Ohms are divided by the `water_ohms` that were sent, or else by the water resistance of the very
  revision whose fits convert them, and the reply gives that divisor. They give a ratio unless the
  divisor is missing or implausible, or the quotient isn't finite and above 0.
- A `water_ohms` or a new water reading in ohms is plausible if it's within 0.1% of the last known water
  resistance, or if none is known, and otherwise isn't, give or take a part in a billion. While one is
  known, a `water_ohms` can't move a ratio by more than 0.101%. Those figures hold from a nano-ohm to a
  gigaohm.

Proved of any table that's given:
- Its rows begin at `from_celsius`, rise by exactly `step`, and stop at the last that doesn't pass
  `to_celsius`. There are at most 10,000, and none is outside the subrange.
- Its subrange's fit and its water resistance are both from the revision that it gives.
- A row at one of the subrange's points has the recorded ratio. Other rows are checked at run time.
- A row's ohms are null just when there's no water resistance. Otherwise they're its ratio times that, to
  a part in 10¹⁵, from 1e-30 to 1e30 ohms. That they convert back is checked at run time.

Proved of records and access:
- A new reading has the point, and the ratio or the ohms, that were sent, and goes under the thermometer
  named. Its ohms are divided and checked by the water readings as they are at the moment it's saved.
- The step that saves a reading takes every plausible ratio from staff, and saves nothing for any other.
- No route changes or removes a reading, and only staff change thermometers, readings or certificates.
- The step that applies a `PUT` changes a customer only if `customer` was given, and only for the
  thermometer named.
- Of requests, only an admin's can change a member's role, and only to technician or customer.
- The only other step that changes a role is the one that runs as an admin is added. It makes every
  other admin a customer, and touches nobody else.
- Only staff and a thermometer's customer can read its serial, readings or certificates. Any other
  customer who looks it up gets the same 404 as for a thermometer that doesn't exist.

Where the proofs stop:
- They trust the server library's accounts and store, and the cache to give back what was put in it.
- They take the subranges' table, the reference function, the plausible ranges and the formula for a
  curve as written.
- They don't say that any readings are fitted. Code that called them all `inconsistent` would pass.
- They take each plausible reading as true. If it gives a possible curve, it's fitted and used, even if
  the other readings contradict it.
- Those that say a ratio or a run is accepted begin after the request is read and the fits are found.
  That those two steps succeed is only tested.
- They end before a reply's JSON or its error's code is written. They don't cover a reply's `serial`, or
  that `GET /fits` and the lists show what they looked up.
- Those of who may read a thermometer trust each route to pass on the real caller. That of the 404
  covers the look-ups that src/privacy.stet lists, and says nothing of how long a reply takes.
- They don't rule out a panic, which is an internal error that fails that one request.

Checked at run time:
- A fit is kept only if its ratios are plausible and rise, and each converts back to its point's five
  decimals. It's proved that no fit skips those checks, and that one which passes is within the stated
  0.005 mK. So a fitted subrange converts the ratio at each of its points to that point's temperature,
  apart from hydrogen in `neon_water`, which is below its range.
- A fit is kept only if its curve rises at each of 500 steps, by more than half as much as at the
  steps beside it. That such a curve never turns back inside a step is only tested.
- Between the points, a table's ratio is found by a search, and is used only if it converts back to its
  row's temperature in all five decimals, which is the stated tolerance. It's proved that no row is given
  that doesn't convert back. That the search never misses, which would fail the request, is only tested.
- A row's ohms are given only if they convert back to its temperature, by the table's subrange at its
  revision. It's proved that no row skips that check. That such ohms are always found, unless the water
  resistance is absurd, is only tested.
- A fit from the cache is used only if it was made from the revision, ratios and water resistance that
  were just read.

Only tested:
- The scale's constants, and each subrange's points and terms. NOTES.md has a caution about them.
- Each point's plausible range, and the message that gives it.
- That good readings are fitted, with the right coefficients and the right temperatures between the
  points, and that the replies show those numbers and the right refusals.
- That an accepted reading is saved, and counts at once, also while several technicians record.
- That a `customer` that's given is saved, that one left out is told from a null, and that the other
  routes change no customer.
- That no reply to another customer, including a list, changes when a thermometer is registered,
  measured or given a certificate.
- That a conversion, a run or a table with an unknown name is refused, and the limits on a run's size.
- That a table within a fitted subrange is given, with ratios that are right to twelve digits, and which
  refusal any other gets.
- Which refusal a bad resistance gets, and that a 400, 401, 403 or 404 comes before a 422.
- That a resistance exactly 0.1% away is accepted, that a point whose divisor is that far away still
  counts, and that readings and fits show their ohms.
- That a new admin and the dismissal of the earlier ones are saved together, before any request is
  served, that their old tokens lose their rights, and that a start which adds nobody changes no role.
- That data from before ohms were kept still opens, and what becomes of the unchecked divisors and the
  several admins that an earlier release could leave. The tests save those by a stand-in for it.
- That each removal of a certificate is logged once, and a refused one never. A crash at that moment
  can lose the line, as NOTES.md says.
- That a download stops when its reader loses access, and otherwise goes on.
- The limits on a serial, on a certificate's name, size and upload time, and on a thermometer's total
  of certificates. To try that total, test/run.stet needs a little over 1 GiB of disk.
- That readings and certificates survive crashes, power loss and disk faults.
