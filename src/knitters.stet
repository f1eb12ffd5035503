// Knitters' accounts.
import json { Json }
import sql { Row }
import server/auth
import server/db { Tx }
import server/http { Anyone }
import server/rate
import server/row
import ./access { Login, TokenHolder }
import ./names { Name }
import ./routes

pub fn add_routes(edit router: http.Router<Login>) {
  routes.change(edit router, "POST /knitters", sign_up)
  routes.change(edit router, "POST /me/token", replace_token)
}

type SignUps {}
SignUps is http.Limit { rate = rate.Rate { name: "sign_ups", n: 30, per: 1h } }

data NewKnitter is Json { name: Name }
data Account is Json, Row { id: Int, name: Text }

// Only the token's hash is stored, so this reply is the one place where it's shown.
fn sign_up(_: Anyone<SignUps>, edit tx: Tx, new: NewKnitter) -> http.Response {
  token = auth.new_token()
  account = row.required(tx.execute_one<Account>("""
    insert into {access.knitters_for_sign_up()} (name, token_hash)
    values ({new.name}, {token.hash}) returning *
    """))
  http.json(201, json.encode(account)).with_token("token", token)
}

// The knitter's last token stops working.
fn replace_token(me: TokenHolder, edit tx: Tx) -> http.Response {
  token = auth.new_token()
  tx.must_change("update {access.own_account(me)} set token_hash = {token.hash}")
  http.json_with_token(201, "token", token)
}
