// Groups, and their members.
import json { Json }
import server/http { Request, Response }
import server/verbs { Verbs }
import ../access { Administrator, Auditor, Caller }
import ../conflicts { Refused }
import ../groups
import ../revocation
import ../state { database, Group, Name }
import ../timeline
import ./conflicts as conflict_routes { refusal }
import ./paging { Listing, Wanted }
import ./inputs

pub fn add_routes(edit router: http.Router<Text>) {
  router.write("POST /groups", add)
  router.read("GET /groups", list)
  router.read("GET /groups/:group/members", list_members)
  router.write("PUT /groups/:group/members/:member", add_member)
  router.write("DELETE /groups/:group/members/:member", remove_member)
}

data NewGroup is Json { name: Name }
data GroupView is Json { name: Text }

fn add(caller: Administrator, request: Request, new: NewGroup) -> Response {
  inputs.allow_only(request, [], reads_body: true)
  timeline.write(request, caller, (state, _, stamp, _) => {
    state.check_name_is_free(new.name)
    state.groups.insert(new.name, Group { created: stamp })
    http.json_of(201, GroupView { name: new.name })
  })
}

fn list(_: Caller, request: Request, wanted: Wanted) -> Listing<GroupView> {
  inputs.allow_only(request, paging.parameters)
  database.read(request, state => {
    page = state.groups.all().page(wanted.start(), wanted.limit, (name, _) => GroupView { name })
    paging.listing(page)
  })
}

data MemberView is Json { name: Text, is_group: Bool, since: Moment, added_by: Text }

fn list_members(_: Auditor, request: Request, group: Name, wanted: Wanted) -> Listing<MemberView> {
  inputs.allow_only(request, paging.parameters)
  database.read(request, state => {
    state.check_group(group)
    rows = state.memberships.all_with_key(it => it.place, group)
    paging.listing(rows.page(wanted.start(), wanted.limit, ((name, _, _), tenure) => {
      if tenure.end is not none { return none }
      is_group = state.groups.has(name)
      MemberView { name, is_group, since: tenure.start.at, added_by: tenure.start.by }
    }))
  })
}

fn add_member(caller: Administrator, request: Request, group: Name, member: Name) -> Response {
  inputs.allow_only(request, [])
  timeline.write(request, caller, (state, _, stamp, _) => {
    groups.join(edit state, member, group, stamp) catch Refused(why) { fail refusal(why) }
    http.empty(204)
  })
}

fn remove_member(caller: Administrator, request: Request, group: Name, member: Name) -> Response {
  inputs.allow_only(request, [])
  timeline.write(request, caller, (state, tx, stamp, _) => {
    tx.allow_when_full()
    http.json_of(200, revocation.remove_member(edit state, member, group, stamp))
  })
}
