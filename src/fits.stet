// The route that shows a thermometer's fitted coefficients.
import json { Json }
import server/http { Request, SignedIn }
import server/verbs { Verbs }
import ./current { Current }
import ./fitting { Outcome }
import ./its90 { Kelvin, Point }
import ./resistance { Ohms }
import ./subranges { Measured, Subrange }

pub fn add_routes(edit router: http.Router<Text>) {
  router.read("GET /thermometers/:id/fits", show)
}

data FitsReply {
  serial: Text,
  revision: Int,
  water_ohms: Ohms?,
  tolerance_kelvin: F64,
  subranges: Map<Text, SubrangeReply>,
}

FitsReply is Json { writes_null = true }

type Status = fitted | incomplete | inconsistent

data SubrangeReply is Json {
  status: Status,
  lowest_kelvin: Kelvin,
  highest_kelvin: Kelvin,
  missing: List<Point>? = none,
  points: List<Measured>? = none,
  coefficients: Map<Text, F64>? = none,
}

fn reply_for(subrange: Subrange, outcome: Outcome) -> SubrangeReply {
  (lowest_kelvin, highest_kelvin) = (subrange.lowest.kelvin, subrange.highest.kelvin)
  match outcome {
    :fitted(fit) => SubrangeReply {
      status: :fitted,
      lowest_kelvin,
      highest_kelvin,
      points: fit.measured,
      coefficients: Map.of(fit.coefficients, each => (each.term.name, each.value)),
    }
    :incomplete(missing) => SubrangeReply {
      status: :incomplete,
      lowest_kelvin,
      highest_kelvin,
      missing,
    }
    :inconsistent => SubrangeReply { status: :inconsistent, lowest_kelvin, highest_kelvin }
  }
}

fn show(caller: SignedIn<Text>, request: Request, id: Str) -> FitsReply {
  Current { serial, calibration } = current.look_up(caller, request, id)
  FitsReply {
    serial,
    revision: calibration.snapshot.revision,
    water_ohms: calibration.water_ohms(),
    tolerance_kelvin: fitting.tolerance_kelvin,
    subranges: Map.of(
      Subrange.all,
      each => (each.name, reply_for(each, calibration.outcome(each))),
    ),
  }
}
