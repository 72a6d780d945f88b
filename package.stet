stet 55 sha384:26ddffcae810c9e652173bd82c143449b901fbec22662ef3d37be99e9c436ea6b13803723d2f2c6d0cbd96cded67af8a

// All that this program may access. If its code needs more, stet check says what to add.
limits src/main.stet
  may listen on ($HOST or 127.0.0.1):($PORT or 8080)
  may read $BACKUP_SENT
  // `including` lets an operator link a subfolder to another disk, which they name in MORE_DATA.
  may edit ($DATA or data) including $MORE_DATA
  // So that the rules on the saved data are proved for every change.
  nobody may use saved_state.Tx.skip_proof
  // A party is only given a portion by `statements.show`, which puts that on record.
  only src/search, src/statements may use src/access.Viewer.view
  only src/access, src/exposures, src/splits may use src/portions.view, src/portions.portion
  only src/privacy, src/reading may use src/statements.show
  // These routes read within the party's allowance.
  only src/statement_routes may use src/reading.stet
  only src/line_routes may use src/splits.split
