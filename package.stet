stet 55 sha384:26ddffcae810c9e652173bd82c143449b901fbec22662ef3d37be99e9c436ea6b13803723d2f2c6d0cbd96cded67af8a

// All that this program may access. If its code needs more, stet check says what to add.
limits src/main.stet
  may listen on ($HOST or 127.0.0.1):($PORT or 8080)
  may connect to $DATABASE_URL

  // One file says which rows a statement can reach. Plain SQL can reach any (stet doc POSTGRES).
  only src/access may use server/tables
  nobody may use db.unchecked

  // Tagging and regrouping can't get at what anyone sent, since writing that takes a Sender.
  only src/submissions, src/withdrawals may use src/access.lock_sender

  // These read hidden names and change anyone's parts, so they're only for the server's start.
  only src/rereading may use src/access.public_anonymous_parts, src/access.keep_back, src/access.samples
  only src/rereading may use src/access.move_parts, src/access.copy_tags
  only src/main may use src/rereading.catch_up
