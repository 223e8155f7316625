import server/scenarios { TestClient, day, move_clock }
import ../company {
  add_entitlement, add_group, administrator, april, give, hire, join, june, remove_from_group, may,
  revoke, status_of, with_server,
}

with scenarios

// Olga owns "pay". The scene is given her, Ann and Bo, and Cy works there too.
fn with_staff(scene: fn(TestClient, TestClient, TestClient)) {
  with_server(() => {
    (olga, ann, bo, _) = (hire("olga"), hire("ann"), hire("bo"), hire("cy"))
    add_entitlement("pay", ["olga"])
    scene(olga, ann, bo)
  })
}

test "revoking a grant ends what depended on it, and a new grant doesn't bring that back" {
  with_staff((olga, ann, bo) => {
    root = give(olga, "pay", "ann", june, may_delegate: true)
    middle = give(ann, "pay", "bo", may, may_delegate: true)
    leaf = give(bo, "pay", "cy", april)
    expect revoke(olga, root).int_at("ended.size") == 3
    expect status_of(root) == "revoked" and status_of(middle) == "lost_source"
    expect olga.get("/grants/{leaf}").text_at("cuts.0.grant") == root
    expect revoke(olga, root).text_at("error") == "already_ended"

    _ = give(olga, "pay", "ann", june, may_delegate: true)
    expect status_of(middle) == "lost_source" and status_of(leaf) == "lost_source"
  })
}

test "a grant with another source stays, but only for as long as that one lasts" {
  with_staff((olga, ann, _) => {
    long = give(olga, "pay", "ann", june, may_delegate: true)
    (until_april, until_june) = (give(ann, "pay", "bo", april), give(ann, "pay", "cy", june))
    _ = give(olga, "pay", "ann", may, may_delegate: true)
    _ = give(olga, "pay", "ann", june)  // This is no source, since it can't be delegated.

    expect revoke(olga, long).body == "\{\"ended\":[\"{long}\"],\"shortened\":[\"{until_june}\"]}"
    expect status_of(until_april) == "active" and status_of(until_june) == "active"
    expect ann.get("/grants/{until_june}").text_at("ends_at") == may
    move_clock(day * 61)
    expect status_of(until_april) == "expired" and status_of(until_june) == "lost_source"
  })
}

test "a circle lasts while something from outside feeds it, and no longer" {
  with_staff((olga, ann, bo) => {
    add_group("team", ["ann"])
    to_ann = give(olga, "pay", "ann", june, may_delegate: true)
    to_bo = give(olga, "pay", "bo", june, may_delegate: true)
    circle = [
      give(ann, "pay", "bo", june, may_delegate: true),
      give(bo, "pay", "team", june, may_delegate: true),
      give(ann, "pay", "ann", june, may_delegate: true),
    ]

    expect revoke(olga, to_ann).int_at("ended.size") == 1
    expect circle.all(id => status_of(id) == "active")
    expect revoke(olga, to_bo).int_at("ended.size") == 4
    expect circle.all(id => status_of(id) == "lost_source")
  })
}

test "removing a member ends what was delegated through the group, even to oneself" {
  with_staff((olga, ann, bo) => {
    add_group("payables", ["ann"])
    add_group("finance", ["payables", "bo"])
    _ = give(olga, "pay", "finance", june, may_delegate: true)
    kept_for_herself = give(ann, "pay", "ann", june, may_delegate: true)
    from_bo = give(bo, "pay", "cy", june)

    expect remove_from_group("payables", "finance").json_at("ended") == "[\"{kept_for_herself}\"]"
    expect ann.get("/grants/{kept_for_herself}").text_at("cuts.0.group") == "finance"
    expect join("payables", "finance").status() == 204
    expect status_of(kept_for_herself) == "lost_source" and status_of(from_bo) == "active"
  })
}

test "a former owner's grants last only as long as another owner backs them" {
  with_staff((olga, ann, _) => {
    expect administrator().put("/entitlements/pay/owners/ann", "").status() == 204
    id = give(olga, "pay", "bo", june)
    _ = give(ann, "pay", "olga", may, may_delegate: true)
    expect administrator().delete("/entitlements/pay/owners/olga").text_at("shortened.0") == id
    expect administrator().delete("/entitlements/pay/owners/ann").int_at("ended.size") == 2
    expect olga.get("/grants/{id}").text_at("cuts.1.owner") == "ann"
  })
}

test "only its grantor, an owner or an administrator can revoke a grant" {
  with_staff((olga, ann, bo) => {
    _ = give(olga, "pay", "ann", june, may_delegate: true)
    id = give(ann, "pay", "bo", may)
    expect revoke(bo, id).status() == 403 and revoke(hire("di"), id).status() == 404
    expect revoke(hire("ida", is_auditor: true), id).status() == 403
    for client in [ann, olga, administrator()] {
      expect revoke(client, give(ann, "pay", "bo", may)).status() == 200
    }
  })
}
