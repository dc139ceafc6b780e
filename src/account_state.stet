// What has become of someone's account, as a director's screens are told it.
import server/members { Member }

// Someone is `invited` until they've joined, even once their invitation has expired. Only an
// `active` account can sign in.
pub table AccountState | is_invited: Bool | is_disabled: Bool {
  active               | false            | false
  disabled             | false            | true
  invited              | true             | false
  invited_and_disabled | true             | true
  withdrawn            | false            | false
}

// Withdrawing an invitation removes its account, and nothing else does.
pub fn AccountState.of(account: Member?) -> AccountState {
  member = account else return :withdrawn
  match (member.invited, member.disabled) {
    (false, false) => :active
    (false, true) => :disabled
    (true, false) => :invited
    (true, true) => :invited_and_disabled
  }
}
