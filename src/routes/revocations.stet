// Revoking a grant, or previewing that.
import json { Json }
import server/http { Request, Response }
import server/saved_state { Tx }
import server/verbs { Verbs }
import ../access { Caller }
import ../cuts { Fallout }
import ../history { Stamp }
import ../losses { Loss }
import ../reserve { Reading }
import ../revocation
import ../state { State }
import ../timeline
import ./inputs

pub fn add_routes(edit router: http.Router<Text>) {
  router.write("POST /grants/:id/revoke", revoke_grant)
}

data Revocation is Json { preview: Bool = false }

// The body may be left out.
fn revoke_grant(
  caller: Caller,
  request: Request,
  id: Str,
  sent: http.Body,
  body: http.Later<Revocation>,
) -> Response {
  inputs.allow_only(request, [], reads_body: true)
  is_preview = not sent.bytes.is_empty() and body.read().preview
  timeline.write(request, caller, (state, tx, stamp, memory) => {
    revoke_or_preview(edit state, edit tx, id, is_preview, memory, stamp)
  })
}

// A preview makes the real change, and the store checks that and then discards it.
inline fn revoke_or_preview(
  edit state: State,
  edit tx: Tx,
  id: Text,
  is_preview: Bool,
  memory: Reading,
  stamp: Stamp,
) -> Response {
  claim if succeeds {
    tx.saves_nothing() == (is_preview or (old tx).saves_nothing())
  }

  tx.allow_when_full()
  access.permit_revoking(state, tx, id, stamp.at)
  before = copy state
  fallout = revocation.revoke(edit state, id, stamp)
  reserve.permit_shortening(state, tx, fallout.shortened, memory, stamp.at)
  if not is_preview { return http.json_of(200, fallout) }

  tx.dry_run()
  http.json_of(200, preview_of(before, state, tx, id, fallout, stamp.at))
}

// The last two fields are left out for a caller who may not see them.
data Preview is Json {
  ended: List<Text>,
  shortened: List<Text>,
  people_affected: Int? = none,
  losses: List<Loss>? = none,
}

fn preview_of(
  before: State,
  after: State,
  tx: Tx,
  id: Text,
  fallout: Fallout,
  now: Moment,
) -> Preview {
  claim result.ended == fallout.ended and result.shortened == fallout.shortened

  // It only shows losses to a caller who can look up all of the entitlement's grants, or who holds
  // each one that was cut.
  claim if result.people_affected is not none or result.losses is not none {
    (every each: Text {
      if before.grants.row(each) is some(grant)
          and grant.entitlement == before.grants.row(id)?.entitlement {
        access.may_see(before, tx.user_id, tx.role, grant, now)
      }
    })
      or every each in fallout.ended + fallout.shortened {
        before.grants.row(each)?.holder == tx.user_id
      }
  }

  Fallout { ended, shortened } = fallout
  if not access.may_see_losses(before, tx, before.grant(id).entitlement, fallout, now) {
    return Preview { ended, shortened }
  }

  found = losses.of_revocation(before, after, fallout, now)
  Preview { ended, shortened, people_affected: found.people_affected, losses: found.shown }
}
