// Revoking a grant, or previewing that.
import format { Flat }
import json { Json }
import server/http { Request, Response }
import server/saved_state { Tx }
import server/verbs { Verbs }
import ../access { Caller }
import ../cuts { Fallout }
import ../history { Stamp }
import ../losses
import ../reserve { Reading }
import ../revocation
import ../state { State }
import ../timeline
import ./inputs
import ./previews { Preview }

pub fn add_routes(edit router: http.Router<Text>) {
  router.write("POST /grants/:id/revoke", revoke_grant)
}

data Revocation is Json { preview: Bool = false }

fn revoke_grant(
  caller: Caller,
  request: Request,
  id: Str,
  body: http.Later<Revocation>,
) -> Response {
  inputs.allow_only(request, [], reads_body: true)
  Revocation { preview } = inputs.optional_body(request, body, if_empty: Revocation {})
  timeline.write(request, caller, (state, tx, stamp, memory) => {
    revoke_or_preview(edit state, edit tx, id, preview, memory, stamp)
  })
}

inline fn revoke_or_preview(
  edit state: State,
  edit tx: Tx,
  id: Text,
  is_preview: Bool,
  memory: Reading,
  stamp: Stamp,
) -> Response {
  claim if succeeds {
    tx.saves_nothing() == (is_preview or (old tx).saves_nothing())
  }

  previews.make_or_preview(
    edit state,
    edit tx,
    is_preview,
    make_edits: (edited, change) => {
      access.permit_revoking(edited, change, id, stamp.at)
      fallout = revocation.revoke(edit edited, id, stamp)
      reserve.permit_shortening(edited, change, fallout.shortened, memory, stamp.at)
      fallout
    },
    preview_of: (before, after, change, fallout) => {
      revocation_preview(before, after, change, id, fallout, stamp.at)
    },
  )
}

fn revocation_preview(
  before: State,
  after: State,
  tx: Tx,
  id: Text,
  fallout: Fallout,
  now: Moment,
) -> Preview<Fallout> {
  claim result.outcome.value == fallout

  // It only shows losses to a caller who can look up all of the entitlement's grants, or who holds
  // each one that was cut.
  claim if result.people_affected is not none or result.losses is not none {
    (every each: Text {
      if before.grants.row(each) is some(grant)
          and grant.entitlement == before.grants.row(id)?.entitlement {
        access.may_see(before, tx.user_id, tx.role, grant, now)
      }
    })
      or every each in fallout.ended + fallout.shortened {
        before.grants.row(each)?.holder == tx.user_id
      }
  }

  if not access.may_see_losses(before, tx, before.grant(id).entitlement, fallout, now) {
    return Preview { outcome: Flat(fallout) }
  }

  previews.with_losses(fallout, losses.of_revocation(before, after, fallout, now))
}
