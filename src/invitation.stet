// A chief's leave for one person to join.
import server/store

pub data Invitation { expires_at: Moment }

// The SHA-256 of an invitation's code. The code itself is never stored.
pub type CodeHash = [u8; 32]

pub data InvitationIndexes { expiry: store.Due }

pub InvitationIndexes is store.Indexes<CodeHash, Invitation> {
  fn add_keys(edit self, _code: CodeHash, invitation: Invitation) {
    @expiry.add(invitation.expires_at)
  }
}
