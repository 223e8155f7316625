"""The service's requests, as values. The functions in service.py send them."""
from dataclasses import dataclass, replace

ADMIN = "a-token-for-this-script-only"
MAX_GRANTS = 50_000  # that one entitlement may have in force


@dataclass(frozen=True)
class Request:
    token: str
    method: str
    path: str
    body: dict | None = None
    status: int = 200  # what it has to get

    def expecting(self, status):
        return replace(self, status=status)

    def previewed(self):
        return replace(self, body={**(self.body or {}), "preview": True})


def year(number):
    return f"{number}-01-01T00:00:00Z"


def get(token, path):
    return Request(token, "GET", path)


def add_person(name, **fields):
    return Request(ADMIN, "POST", "/people", {"name": name, **fields}, 201)


def replace_token(person):
    return Request(ADMIN, "POST", f"/people/{person}/token", status=201)


def add_group(name):
    return Request(ADMIN, "POST", "/groups", {"name": name}, 201)


def join(member, group):
    return Request(ADMIN, "PUT", f"/groups/{group}/members/{member}", status=204)


def remove_member(member, group):
    return Request(ADMIN, "DELETE", f"/groups/{group}/members/{member}")


def add_entitlement(name, owners, **fields):
    return Request(ADMIN, "POST", "/entitlements", {"name": name, "owners": owners, **fields}, 201)


def add_owner(person, entitlement):
    return Request(ADMIN, "PUT", f"/entitlements/{entitlement}/owners/{person}", status=204)


def remove_owner(person, entitlement):
    return Request(ADMIN, "DELETE", f"/entitlements/{entitlement}/owners/{person}")


def separate(one, other):
    return Request(ADMIN, "PUT", f"/conflicts/{one}/{other}", status=204)


def grant(token, entitlement, to, until=year(9999), may_delegate=False):
    body = {"entitlement": entitlement, "to": to, "expires_at": until, "may_delegate": may_delegate}
    return Request(token, "POST", "/grants", body, 201)


def delegable_grant(token, entitlement, to, until=year(9999)):
    return grant(token, entitlement, to, until, may_delegate=True)


def revoke(token, id):
    return Request(token, "POST", f"/grants/{id}/revoke")


def hand_over(person, successor):
    return Request(ADMIN, "POST", f"/people/{person}/handover", {"successor": successor})


def record_leaving(person, successor=None):
    return Request(ADMIN, "POST", f"/people/{person}/leave", successor and {"successor": successor})
