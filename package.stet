stet 55 sha384:26ddffcae810c9e652173bd82c143449b901fbec22662ef3d37be99e9c436ea6b13803723d2f2c6d0cbd96cded67af8a

// All that this program may access.
limits src/main.stet
  may listen on ($HOST or 127.0.0.1):($PORT or 8080)
  may connect to $DATABASE_URL

  // One file says which rows a statement can reach. Plain SQL can reach any.
  only src/access may use server/tables
  only src/knitters may use src/access.knitters_for_sign_up
  nobody may use db.unchecked

  // A token can be replaced after sign-in has seen it, so being signed in isn't enough for a route.
  nobody may use http.SignedIn.admit

  // A route that was added any other way would ignore a query name or a body that it doesn't read.
  only src/routes may use http.Router.reads, http.Router.writes
