// Who is calling, and which rows they may reach. A statement takes each table from one of these
// functions, and the library adds the owner's condition, so a handler can't forget it.

import error
import json { AsText }
import keys
import sql { Row }
import server/auth
import server/db { Tx }
import server/http { SignedIn, Staff }
import server/tables
import server/verbs
import ./design { Color, PatternSize, Tolerance }
import ./measures { Gauge }
import ./names { Name }

// In order of rank, since the library knows a role by its number.
pub type Role = knitter | designer

// The first migration adds this knitter, so that the designer can keep yarn of her own.
const designer_id: Str = "1"

// Who sent a request, and with which stored token. The designer's is a setting, and so has no hash.
pub type Login { id: Text, token_hash: [u8; 32]? }
  // A stored token would outlast a change of the setting, so none signs in to her account.
  claim (@id == designer_id) == (@token_hash is none)

fn Login.is_designer(self) -> Bool { @id == designer_id }

data TokenOwner is Row { id: Int }

pub fn sign_in(request: http.SignInRequest, designer_token: keys.Key) -> auth.SignIn<Login> {
  proof = auth.verify_key("DESIGNER_TOKEN", request.bearer(), designer_token) catch e {
    return auth.key_unavailable(e)
  }

  if proof is not none {
    return auth.by_proof_lookup_with_id(
      proof,
      _ => :found(Login { id: designer_id, token_hash: none }, Int(Role.designer)),
      login => login.id,
    )
  }

  auth.by_hash_with_id(
    request.bearer(),
    hash => {
      owner = Knitters.whole().find_by_token<TokenOwner>("token_hash", hash) else return :unknown
      id = "{owner.id}"

      // Earlier releases stored a token for her, which may still be there.
      if id == designer_id { return :unknown }
      :found(Login { id, token_hash: hash }, Int(Role.knitter))
    },
    login => login.id,
  )
}

// A caller whose token is still hers. `sign_in` runs when the headers arrive, and the token can be
// replaced before the body does, so this looks again in the route's transaction.
pub check Knitter { pub owner: auth.Owner }

pub Knitter is verbs.Caller<Login> {
  checks = ["current token"]
  fn admit(take by: SignedIn<Login>, _given: (), edit tx: Tx) -> Knitter {
    owner = by.owner()

    // The designer's token can't be replaced while the server runs, and has no hash to look for.
    if by.id.token_hash is some(hash) {
      _ = tx.one<Int>("select id from {Knitters.readable(owner)} where token_hash = {hash}")
        else fail error.new(401, "That token has been replaced.", code: "token_replaced")
    }

    Knitter { owner }
  }
}

// A knitter whose token is stored, which is anyone but the designer.
pub check TokenHolder { me: Knitter }

pub TokenHolder is verbs.Caller<Login> {
  checks = ["current token", "not the designer"]
  fn admit(take by: SignedIn<Login>, _given: (), edit tx: Tx) -> TokenHolder {
    if by.id.is_designer() {
      fail error.forbidden("The designer's token only changes by its setting.")
    }

    TokenHolder { me: Knitter.admit(by, (), edit tx) }
  }
}

pub type Knitters {}

Knitters is tables.OfMember {
  name = "knitter"
  member_column = "id"
}

// Everyone's, with no caller. package.stet lets only knitters.stet call this.
pub fn knitters_for_sign_up() -> sql.Writable<Knitters, sql.Everyone> { Knitters.whole().shared() }

pub fn own_account(holder: TokenHolder) -> sql.Writable<Knitters> {
  Knitters.writable(holder.me.owner)
}

pub type Patterns {}

pub data PatternRow is Row {
  id: Int,
  name: Name,
  gauge: Gauge,
  gauge_tolerance: Tolerance,
  colors: AsText<List<Color>>,
  sizes: AsText<List<PatternSize>>,
}

Patterns is tables.Unowned {
  name = "pattern"
  Public = PatternRow
}

pub fn patterns() -> sql.Rows<PatternRow> { Patterns.readable() }

pub fn patterns_for_designer(designer: Staff<Login>) -> sql.Writable<Patterns, sql.Everyone> {
  Patterns.whole().for_staff(designer)
}

pub type Yarns {}

Yarns is tables.OfMember {
  name = "yarn"
  member_column = "knitter_id"
}

pub fn own_yarns(me: Knitter) -> sql.Writable<Yarns> { Yarns.writable(me.owner) }

pub type Lots {}

Lots is tables.OfParent {
  Parent = Yarns
  name = "lot"
  parent_column = "yarn_id"
}

pub fn own_lots(me: Knitter) -> sql.Writable<Lots, sql.Children> {
  Lots.under(own_yarns(me).as_parents()).writable()
}

pub type Swatches {}

Swatches is tables.OfParent {
  Parent = Yarns
  name = "swatch"
  parent_column = "yarn_id"
}

pub fn own_swatches(me: Knitter) -> sql.Writable<Swatches, sql.Children> {
  Swatches.under(own_yarns(me).as_parents()).writable()
}

pub type Projects {}

Projects is tables.OfMember {
  name = "project"
  member_column = "knitter_id"
}

pub fn own_projects(me: Knitter) -> sql.Writable<Projects> { Projects.writable(me.owner) }

pub type Holds {}

Holds is tables.OfParent {
  Parent = Projects
  name = "hold"
  parent_column = "project_id"
}

pub fn own_holds(me: Knitter) -> sql.Writable<Holds, sql.Children> {
  Holds.under(own_projects(me).as_parents()).writable()
}
