stet 55 sha384:26ddffcae810c9e652173bd82c143449b901fbec22662ef3d37be99e9c436ea6b13803723d2f2c6d0cbd96cded67af8a

// All that this program may access. If its code needs more, stet check says what to add.
limits src/main.stet
  may listen on ($HOST or 127.0.0.1):($PORT or 8080)
  // An operator may name a folder where their backups leave a receipt. The store reads it, to check
  // that the data isn't missing or older than the last backup, and to warn if backups stop.
  may read $BACKUP_SENT
  // `including` lets an operator link a subfolder to another disk, which they name in MORE_DATA.
  may edit ($DATA or data) including $MORE_DATA
  // Only the show looks at a seed's heft, and only the daily job holds the show.
  only src/show may use src/scales.stet except src/scales.Heft.draw
  only src/show_day may use src/show.stet
  only src/daily may use src/show_day.stet
  // No request can hurry a season, or hold it up.
  only src/daily may use src/season.Season.end_day
  only src/trouble may use src/daily.end_day, src/season.Season.put_off
  only src/timekeeper may use src/trouble.end_or_put_off
  // Readers take turns, so that no crowd can use up the memory that a day needs.
  only src/reading may use saved_state.Database.read, saved_state.read, store.read_state
  only src/reading, src/shelf, src/timekeeper may use saved_state.Database.state
  // Its numbers can be foretold, and all that this program leaves to chance is secret.
  only deps/otlp may use random.new, random.stream
  nobody may use saved_state.Tx.skip_proof
