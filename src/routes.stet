// Adds routes as server/verbs does, but each refuses a query name or a body that its handler's
// parameters don't read. package.stet keeps any route from being added another way.
import error
import format
import serving
import type_parts
import url
import server/db { ForAdmit, Tx }
import server/http { Input }
import server/marks
import server/verbs { Caller }
import ./access { Login }
import ./refusals { bad_field }

// ## The kinds of route
// W is the handler's first parameter, and `..A` stands for those that are read from the request.
// The caller is admitted first, so that a token that's been replaced gets 401 whatever it sent.

// The handler can't save, and takes its own snapshot.
pub fn read<W: Caller<Login>, A: record of Input + Named, R: http.Reply>(
  edit router: http.Router<Login>,
  route: Route<http.Reads, W, A>,
  handler: exposed fn(W, ..A) -> R fails error.Error allowing serving.Traceless and marks.InRead,
) {
  from handler

  router.reads(route.planned, call => {
    caller = W.Tx.by_itself(own => W.admit(call.verified(), call.inputs<W.Given>(), edit own))
    refuse_unread(call.sent(), read_by<A>)
    handler(caller, ..call.inputs<A>()).respond()
  })
}

// The handler sees the database as it was at one moment, and can't write.
pub fn query<W: Caller<Login>, A: record of Input + Named, R: http.Reply>(
  edit router: http.Router<Login>,
  route: Route<http.Reads, W, A>,
  handler: readonly fn(W, edit Tx, ..A) -> R fails error.Error allowing serving.Reads,
) {
  from handler

  router.reads(route.planned, call => db.snapshot(tx => {
    caller = W.Tx.within(edit tx, own => W.admit(call.verified(), call.inputs<W.Given>(), edit own))
    refuse_unread(call.sent(), read_by<A>)
    handler(caller, edit tx, ..call.inputs<A>()).respond()
  }))
}

// The handler is one transaction. To refuse the request and save nothing, it has to fail.
pub fn change<W: Caller<Login>, A: record of Input + Named, R: http.Reply>(
  edit router: http.Router<Login>,
  route: Route<http.Writes, W, A>,
  handler: pure fn(W, edit Tx, ..A) -> R fails error.Error allowing marks.InTx,
) {
  from handler

  router.writes(route.planned, call => db.transaction(tx => {
    caller = W.Tx.within(edit tx, own => W.admit(call.verified(), call.inputs<W.Given>(), edit own))
    refuse_unread(call.sent(), read_by<A>)
    handler(caller, edit tx, ..call.inputs<A>()).respond()
  }))
}

// A method and a path, as in "GET /yarns/:id". It doesn't compile unless each `:name` is read.
pub type Route<V, W: Caller<Login>, A> { planned: read http.Planned<V, W.By> }

pub Route<V: http.Verb, W: Caller<Login>, A: record of Input> is FromLiteral<()> {
  fn plan(pieces: [Str], _known: [type_parts.Nothing?]) -> http.Planned<V, W.By>
      fails type_parts.Refused {
    http.plan<V, Login, W.By>(pieces[0], W.checks, http.taken_by<A>, http.taken_by<W.Given>, W.role)
  }

  fn fill(plan: http.Planned<V, W.By>, .._holes: ()) -> Route<V, W, A> { Route { planned: plan } }
}

// ## Before the handler

fn refuse_unread(sent: http.Sent, taken: Taken) {
  (_, query_string) = sent.request.target().cut('?')
  for param in url.parse_query(query_string else "") {
    if not taken.query_names.has(param.name) {
      fail bad_field(param.name, "isn't a query name that this route takes")
    }
  }

  if not taken.has_body and not says_nothing(sent.body()) {
    fail error.bad_request("This route takes no body.", code: "unexpected_body")
  }
}

// Many clients send `{}` when they have nothing to send. It may have white space in or around it.
fn says_nothing(body: [u8]) -> Bool { body.is_empty() or is_empty_object(body) }

const json_space = ascii_set(" \t\n\r")

fn is_empty_object(body: [u8]) -> Bool {
  after_brace = body.trim_chars(json_space).strip_prefix("\{") else return false
  after_brace.trim_chars(json_space) == "}".bytes
}

// ## What a handler reads

data Taken { query_names: List<Text> = [], has_body: Bool = false }

const read_by<A: record of Input + Named>: Taken = {
  var taken = Taken {}
  for part<F> in A {
    if F.source is :query { taken.query_names.extend(F.names) }
    if F.source is :body { taken.has_body = true }
  }

  taken
}

// The names that an input has in a query string.
pub trait Named { const names: List<Text> }

every http.Query is Named {
  names = match format.layout<Self, http.InQuery>.shape() {
    :record(fields) => fields.map(field => field.name)
    else => []
  }
}

every other type is Named {
  names = []
}
