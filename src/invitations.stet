// An invitation lasts only while whoever last sent it could send it again. Once it has ended, it
// takes a new one to let the person in.
import error
import ./roles { Role }
import ./state { State }

pub data SentInvitation { sender_id: Text, needed_rank: Int, has_ended: Bool = false }

// The lowest rank that can invite someone as `role`.
pub fn rank_needed_for(role: Role) -> Int {
  if role is :employee { Role.clerk.rank() } else { Role.admin.rank() }
}

pub fn has_ended(db: State, invitee_id: Str) -> Bool {
  db.invitations.get(invitee_id)?.has_ended == true
}

// Whether the sender's invitations that needed more than `rank` have ended, and no others.
pub spec fn are_ended_above(db: State, was: State, sender_id: Text, rank: Int) -> Bool {
  every id: Text {
    if was.invitations.row(id) is some(before) {
      db.invitations.row(id) is some(sent)
        and sent.sender_id == before.sender_id
        and sent.needed_rank >= before.needed_rank
        and sent.has_ended
          == (before.has_ended or (sent.sender_id == sender_id and sent.needed_rank > rank))
    }
  }
}

pub fn end_above(edit db: State, sender_id: Str, rank: Int) {
  claim are_ended_above(db, old db, sender_id, rank)

  for id in db.invitations.keys_in(:all) {
    _ = db.invitations.update(id, sent => {
      if sent.sender_id == sender_id and sent.needed_rank > rank { sent.has_ended = true }
    })
  }
}

// Promoting her own invitee is the same as inviting them in that role. Otherwise an admin could
// invite her other address as an employee, promote it, and use it once she's only a clerk.
pub fn note_role_given(edit db: State, giver_id: Str, invitee_id: Str, role: Role) {
  _ = db.invitations.update(invitee_id, sent => {
    if sent.sender_id == giver_id {
      sent.needed_rank = max(sent.needed_rank, rank_needed_for(role))
    }
  })
}

// Ending the link wouldn't be enough, since a password reset mails an invitee another.
pub fn accept(edit db: State, invitee_id: Str) {
  claim fails == ((old db).invitations.row(invitee_id)?.has_ended == true)
  claim if succeeds {
    db.keeps_limits(old db) and db.keeps_years(old db) and db.keeps_homes(old db)
  }

  claim if succeeds { db.invitations.row(invitee_id) is none }

  if has_ended(db, invitee_id) {
    fail error.forbidden("This invitation has ended. Ask to be invited again.")
  }

  db.invitations.remove(invitee_id)
}
