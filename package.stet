stet 55 sha384:26ddffcae810c9e652173bd82c143449b901fbec22662ef3d37be99e9c436ea6b13803723d2f2c6d0cbd96cded67af8a

// All that this program may access. If its code needs more, stet check says what to add.
limits src/main.stet
  may listen on ($HOST or 127.0.0.1):($PORT or 8080)
  may read $BACKUP_SENT
  // `including` lets an operator link a subfolder to another disk, which they name in MORE_DATA.
  may edit ($DATA or data) including $MORE_DATA
  // A script reaches the records only through the sandbox, and only a save stores them.
  only src/engine/sandbox may use src/engine/draft.Draft.all, src/engine/draft.Draft.find
  only src/engine/sandbox, src/engine/run, src/engine/save may use src/engine/draft.Draft.get
  only src/engine/sandbox may use src/engine/run.Run.perform
  only src/engine/run may use src/engine/draft.Draft.put
  only src/engine/save may use src/engine/run.Run.perform_all, src/engine/draft.Commit.apply
  only src/engine/draft may use src/state.set_row
  nobody may use saved_state.Tx.skip_proof
