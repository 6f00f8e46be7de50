stet 55 sha384:26ddffcae810c9e652173bd82c143449b901fbec22662ef3d37be99e9c436ea6b13803723d2f2c6d0cbd96cded67af8a

// All that this program may access. If its code needs more, stet check says what to add.
limits src/main.stet
  may listen on ($HOST or 127.0.0.1):($PORT or 8080)
  may read $BACKUP_SENT
  // `including` lets an operator link a subfolder to another disk, which they name in MORE_DATA.
  may edit ($DATA or data) including $MORE_DATA
  // Either would let a change get round the proofs of `State.rules`.
  nobody may use saved_state.Tx.skip_proof, saved_state.Tx.act_for
  // Each of these would make an account without using up an invitation.
  nobody may use members.sign_up_by_name, members.sign_up, members.add_account
  nobody may use members.sign_up_with_identity, members.sign_up_as_guest
  nobody may use password_reset.invite, password_reset.invite_by_hand
  // With either, a change could demote or shut out the last chief.
  nobody may use members.allowed_by_app, members.disable
