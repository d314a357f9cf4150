// The route that gives a certificate's table of ratios and resistances at round temperatures.
import error
import json { Json }
import server/http { Request, SignedIn }
import server/verbs { Verbs }
import ./calibration { Calibration }
import ./current { Current }
import ./fitting { Fit }
import ./its90 { Celsius, Kelvin, Ratio }
import ./queries
import ./resistance { Ohms }
import ./subranges { required_points, Subrange }
import ./temperatures

pub fn add_routes(edit router: http.Router<Text>) {
  router.read("GET /thermometers/:id/table", answer)
}

type Step = Celsius where it > 0, "must be more than 0"

data Layout is http.Query {
  subrange: Subrange,
  from_celsius: Celsius,
  to_celsius: Celsius,
  step: Step,
}

const max_rows = 10_000

// Fails with 400 if there would be none, or too many.
fn Layout.row_count(self) -> Int {
  spec span = @to_celsius.units - @from_celsius.units
  claim succeeds == (0 <= span < 10_000 * @step.units)

  // The last row doesn't pass the end, and one more would.
  claim if succeeds {
    1 <= result <= 10_000 and (result - 1) * @step.units <= span < result * @step.units
  }

  if @to_celsius < @from_celsius {
    fail error.with_field(error.bad_request("can't be below from_celsius"), "to_celsius")
  }

  // The ends may be too far apart for a `Celsius`.
  steps = (i128(@to_celsius.units) - @from_celsius.units) / @step.units
  if steps >= max_rows {
    fail error.bad_request("a table can't have more than 10,000 rows")
  }

  Int(steps) + 1
}

data TableReply {
  serial: Text,
  revision: Int,
  subrange: Subrange,
  water_ohms: Ohms?,
  rows: List<Row>,
}

TableReply is Json { writes_null = true }

data Row { celsius: Celsius, kelvin: Kelvin, ratio: Ratio, ohms: Ohms? }
Row is Json { writes_null = true }

fn answer(
  caller: SignedIn<Text>,
  request: Request,
  id: Str,
  layout: http.Later<Layout>,
) -> TableReply {
  // This only adds a check before `tabulate`, so the claims there are the route's.
  claim before tabulate(_, _, to, asked) {
    to == id and any http.Later<Layout>.read(_) returned sent { identical(sent, asked) }
  }

  claim every tabulate returned reply { succeeds and identical(result, reply) }
  claim if succeeds { tabulate returned _ }

  queries.refuse_unknown_names(request, ["subrange", "from_celsius", "to_celsius", "step"])
  tabulate(caller, request, id, layout.read())
}

fn tabulate(caller: SignedIn<Text>, request: Request, id: Str, layout: Layout) -> TableReply {
  // The ratios and the water resistance are all from the revision that the reply gives.
  claim if succeeds {
    any current.look_up(_, _, asked) returned now {
      asked == id
        and result.revision == now.calibration.snapshot.revision
        and result.subrange == layout.subrange
        and identical(result.water_ohms, now.calibration.water_ohms())
        and every row in result.rows { is_from(now.calibration, layout.subrange, row) }
    }
  }

  // Nothing is extrapolated.
  claim if succeeds {
    every row in result.rows {
      result.subrange.lowest.kelvin <= row.kelvin <= result.subrange.highest.kelvin
    }
  }

  claim if succeeds {
    layout.row_count() returns size and result.rows.size == size and every i, row in result.rows {
      row.celsius.units == layout.from_celsius.units + layout.step.units * i
        and row.kelvin.units == row.celsius.units + 27_315_000
    }
  }

  count = layout.row_count()
  Current { serial, calibration } = current.look_up(caller, request, id)

  // The longest table takes about 0.1 s, which would hold up this core's other requests.
  rows = request.compute(() => {
    List.filled_by(
      count,
      i => row_at(calibration, layout.subrange, layout.from_celsius + layout.step * i),
    )
  })

  TableReply {
    serial,
    revision: calibration.snapshot.revision,
    subrange: layout.subrange,
    water_ohms: calibration.water_ohms(),
    rows,
  }
}

// Whether the row's ratio converts to its temperature, is the recorded one if that's at one of the
// subrange's points, and gives the row's ohms, which convert to that temperature too.
spec fn is_from(calibration: Calibration, subrange: Subrange, row: Row) -> Bool {
  calibration.covered(subrange, row.ratio) == row.kelvin
    and (every point in required_points(subrange) {
      point.kelvin != row.kelvin or calibration.snapshot.ratios.get(point) == row.ratio
    })
    and match calibration.water_ohms() {
      some(water) => row.ohms is some(ohms)
        and is_product(ohms, row.ratio, water)
        and Ratio.of(ohms / water) is some(quotient)
        and calibration.covered(subrange, quotient) == row.kelvin
      none => row.ohms is none
    }
}

// This leaves room for the product's own rounding, within a part in 10^15.
spec fn is_product(ohms: Ohms, ratio: Ratio, water_ohms: Ohms) -> Bool {
  product = ratio * water_ohms
  if 1e-30 <= product <= 1e30 { (ohms - product).abs() <= 8e-16 * product } else { true }
}

// A row's ohms get its temperature, whether they're sent alone or in a run.
pub proof fn ohms_convert_back(calibration: Calibration, subrange: Subrange, row: Row, ohms: Ohms) {
  require is_from(calibration, subrange, row), identical(row.ohms, some(ohms))

  claim temperatures.convert(calibration, :ohms(ohms, none), subrange).kelvin == row.kelvin
}

fn row_at(calibration: Calibration, subrange: Subrange, celsius: Celsius) -> Row {
  claim if succeeds {
    result.celsius == celsius and is_from(calibration, subrange, result)
  }

  fit = calibration.fit(subrange) catch refusal { fail temperatures.error_for(refusal) }
  kelvin = its90.to_kelvin(celsius) else fail outside(subrange)
  ratio = fit.ratio_at(kelvin) else fail outside(subrange)
  water = calibration.water_ohms() else return Row { celsius, kelvin, ratio, ohms: none }

  // A thermometer's first water resistance isn't checked, so it may be any size.
  ohms = ohms_at(fit, water, ratio, kelvin)
    else fail error.new(422, "the water resistance is too absurd to give ohms", code: "implausible")
  Row { celsius, kelvin, ratio, ohms }
}

// The ohms that convert back to a row's temperature. At a subrange's end, rounding can put the
// plain product just outside, so this also tries a float or two to each side. Returns none if
// they're too large for a float, or too small to keep their digits.
fn ohms_at(fit: Fit, water_ohms: Ohms, ratio: Ratio, kelvin: Kelvin) -> Ohms? {
  proved require fit.convert(ratio) == kelvin

  claim if result is some(ohms) { is_product(ohms, ratio, water_ohms) }
  claim if result is some(ohms) {
    Ratio.of(ohms / water_ohms) is some(quotient) and fit.convert(quotient) == kelvin
  }

  for nudge in [1.0, 1.0 - F64.epsilon(), 1.0 + F64.epsilon()] {
    ohms = Ohms.of(ratio * water_ohms * nudge) else continue
    quotient = Ratio.of(ohms / water_ohms) else continue

    // Most quotients are the row's own ratio, which needn't be converted again.
    if quotient == ratio or fit.convert(quotient) == kelvin { return ohms }
  }

  none
}

fn outside(subrange: Subrange) -> error.Error {
  lowest = its90.to_celsius(subrange.lowest.kelvin)
  highest = its90.to_celsius(subrange.highest.kelvin)
  error.new(
    422,
    "that subrange's rows have to be from {lowest} to {highest} Celsius",
    code: "out_of_range",
  )
}
