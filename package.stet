stet 55 sha384:26ddffcae810c9e652173bd82c143449b901fbec22662ef3d37be99e9c436ea6b13803723d2f2c6d0cbd96cded67af8a

// All that this program may access. If its code needs more, stet check says what to add.
limits src/main.stet
  may listen on ($HOST or 127.0.0.1):($PORT or 8080)
  may read $BACKUP_SENT
  // `including` lets an operator link a subfolder to another disk, which they name in MORE_DATA.
  may edit ($DATA or data) including $MORE_DATA
  // The rules in src/state.stet are proved for every change, so none may opt out.
  nobody may use saved_state.Tx.skip_proof
  // An account is made in one place, which asks for the sign-up code. Only its check reads that.
  only src/accounts may use members.sign_up_by_name
  nobody may use members.sign_up, members.sign_up_and_log_in, members.add_account
  only src/access may use settings.Secret.expose
  // An account is deleted in one place, which asks for its password.
  only src/accounts may use members.remove_account
  nobody may use members.delete_account
  // A route that could take the population forward could show who is still to come.
  only src/state may use src/population.Population.advance
