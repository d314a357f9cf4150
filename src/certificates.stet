// The routes for a thermometer's scanned calibration certificates.
import error
import json { Json }
import server/attachments
import server/http { Created, Reply, Request, Response, SignedIn, Staff }
import server/private_rows { Private }
import server/rules
import server/verbs { Verbs }
import ./access
import ./paging { Page, Wanted }
import ./state { Certificate, database, FileName, MediaType, State }

const max_certificate_bytes = 100 << 20

// An upload's owner is its thermometer, so this limits the total of each one's certificates.
pub const quota = attachments.Options { max_bytes_per_owner: 1 << 30 }

const upload_options = http.Options {
  max_body: max_certificate_bytes,
  stream_body: true,
  time_limit: 30m,
}

pub fn add_routes(edit router: http.Router<Text>) {
  router.with(
    upload_options,
    group => group.write_stream("POST /thermometers/:id/certificates", attach),
  )
  router.read("GET /thermometers/:id/certificates", list)
  router.stream("GET /thermometers/:id/certificates/:certificate", download)
  router.write("DELETE /thermometers/:id/certificates/:certificate", remove)
}

pub data CertificateReply is Json {
  id: Text,
  name: Text,
  media_type: Text,
  bytes: Int,
  sha256: Text,
  attached_by: Text,
  attached_at: Moment,
}

fn reply_for(id: Str, certificate: Certificate) -> CertificateReply {
  Certificate { file, name, media_type, attached_by, attached_at } = certificate
  CertificateReply {
    id,
    name,
    media_type,
    bytes: file.blob.size,
    sha256: file.sha256,
    attached_by,
    attached_at,
  }
}

data Named is http.Query { name: FileName }
data Typed is http.Header { content_type: MediaType = "application/octet-stream" }

fn attach(
  caller: Staff<Text>,
  edit out: http.Stream,
  request: Request,
  id: Str,
  named: Named,
  typed: Typed,
) {
  attachments.receive(
    request,
    rules.staff(caller),
    database.upload_folder(),
    max_certificate_bytes,
    edit out,
    database,
    // Each thermometer has a quota of its own.
    (state, tx) => access.to_add_records(state, tx, id),
    (state, tx, file) => {
      owner = access.to_add_records(state, tx, id)
      error.check(file.blob.size > 0, "the certificate is empty", code: "empty")
      certificate = Certificate {
        file,
        name: named.name,
        media_type: typed.content_type,
        attached_by: tx.user_id,
        attached_at: tx.now,
      }

      certificate_id = tx.new_id()
      state.certificates.insert((id, certificate_id), Private(owner, certificate))
      Created(reply_for(certificate_id, certificate)).respond()
    },
  )
}

fn list(
  caller: SignedIn<Text>,
  request: Request,
  id: Str,
  wanted: Wanted,
) -> Page<CertificateReply> {
  database.read(request, state => page_of(state, caller, id, wanted))
}

pub fn page_of(
  state: State,
  caller: SignedIn<Text>,
  id: Str,
  wanted: Wanted,
) -> Page<CertificateReply> {
  opened = access.open(state, caller, id)
  rows = state.certificates.all().under(id)
  page = rows.page(wanted.from, wanted.limit, ((_, certificate_id), stored) => {
    reply_for(certificate_id, opened.read(stored))
  })

  Page { items: page.items, next: page.next }
}

pub fn find(state: State, caller: SignedIn<Text>, id: Str, certificate: Str) -> Certificate {
  opened = access.open(state, caller, id)
  opened.read(error.found(state.certificates.get((id, certificate))))
}

// Someone who may see a certificate. A download can be slow, so this is the route's caller, which
// the server admits again every 30 s for as long as it lasts.
check Downloader { certificate: Certificate }

data InPath { id: Text, certificate: Text }

Downloader is verbs.Caller<Text> {
  checks = ["may see the certificate"]
  fn admit(take by: SignedIn<Text>, given: InPath, edit _tx: verbs.NoDatabase) -> Downloader {
    Downloader { certificate: find(database.state(), by, given.id, given.certificate) }
  }
}

fn download(caller: Downloader, edit out: http.Stream, request: Request) {
  found = caller.certificate
  attachments.send(
    request,
    database.upload_folder(),
    found.file,
    found.media_type,
    found.name,
    edit out,
  )
}

fn remove(caller: Staff<Text>, request: Request, id: Str, certificate: Str) -> Response {
  database.write(request, caller, (state, tx) => {
    sha256 = find(state, http.caller_of_staff(caller), id, certificate).file.sha256
    state.certificates.remove((id, certificate))
    tx.log_after_commit(
      "certificate removed: {certificate} sha256 {sha256} thermometer {id} by {tx.user_id}"
    )
    http.empty(204)
  })
}
