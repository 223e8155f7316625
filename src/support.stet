// Who still has the right to delegate one entitlement, and until when.
//
// The right flows from the owners along links. A chain of links lasts as long as its shortest one,
// and a party's right lasts as long as its best chain. The search starts from the owners, so it
// never reaches a circle that only supports itself.

// An owner's right, and a membership, have no expiry. This is the last moment that there is.
pub const no_expiry: Moment = Moment.checked_from_micros(1 << 59) else panic("it fits")

// A grant that allows delegation, or a group's link to one of its members.
pub data Link { from: Text, to: Text, until: Moment }

// Parties can have many more memberships than grants. So a group's links are kept as the positions
// of its members among the parties, and only written out as they're followed.
pub type Links {
  delegations: Map<Text, List<Link>>,  // by grantor
  pub readonly parties: List<Text>,
  member_positions: Map<Text, List<u32>>,  // by group
}
  claim every grantor, made in @delegations {
    every link in made { link.from == grantor }
  }

pub fn Links.new(
  delegations: [Link],
  take parties: List<Text> = [],
  take member_positions: Map<Text, List<u32>> = Map(),
) -> Links {
  claim result.parties == parties
  claim every link: Link {
    result.has(link)
      == (delegations.has(link)
        or (link.until == no_expiry and is_member(member_positions, parties, link.to, link.from)))
  }

  Links { delegations: delegations.group_by(link => link.from), parties, member_positions }
}

pub spec fn Links.has(self, link: Link) -> Bool {
  (@delegations.get(link.from) is some(made) and made.has(link))
    or (link.until == no_expiry and is_member(@member_positions, @parties, link.to, link.from))
}

pub spec fn is_member(
  member_positions: Map<Text, List<u32>>,
  parties: [Text],
  party: Text,
  group: Text,
) -> Bool {
  member_positions.get(group) is some(positions)
    and any at in positions { parties.get(at) == party }
}

fn Links.from(self, party: Text) -> List<Link> {
  claim every link: Link { result.has(link) == (link.from == party and @has(link)) }

  made = @delegations.get(party) else []
  positions = @member_positions.get(party) else return made
  made + positions.map(at => Link { from: party, to: @parties[at], until: no_expiry })
}

// Whether the party's right lasts at least that long.
pub spec fn lasts(rights: Map<Text, Moment>, party: Text, until: Moment) -> Bool {
  rights.get(party) is some(end) and end >= until
}

// Whether these parties have no owner among them, and nothing from outside that lasts that long.
pub spec fn is_cut_off(circle: SpecSet<Text>, until: Moment, owners: [Text], links: Links) -> Bool {
  (every owner in owners { not circle.has(owner) }) and every link: Link {
    if links.has(link) and circle.has(link.to) and link.until >= until { circle.has(link.from) }
  }
}

data Offer { to: Text, until: Moment }

fn lasts_longer(a: Offer, b: Offer) -> Bool { a.until > b.until }

// An offer is only kept if it's the party's best so far, or there'd be one for every membership.
fn pass_on(edit found: Map<Text, Moment>, edit offers: Heap<Offer>, links: [Link], end: Moment) {
  claim every offer in (old offers).items() { offers.items().has(offer) }
  claim every party, was in old found { lasts(found, party, was) }
  claim every link in links { lasts(found, link.to, min(end, link.until)) }
  claim every party, until in found {
    (old found).get(party) == until
      or (offers.items().has(Offer { to: party, until })
        and any link in links { link.to == party and until == min(end, link.until) })
  }

  for link in links {
    until = min(end, link.until)
    if found.get(link.to) is some(best) and best >= until { continue }
    found[link.to] = until
    offers.push(Offer { to: link.to, until }, lasts_longer)
  }
}

// Returns when each party's right ends. A party that has no right isn't in the result.
pub fn rights(owners: [Text], links: Links) -> Map<Text, Moment> {
  // Support stays: an owner keeps the right, and each link passes it on for as long as both last.
  claim every owner in owners { lasts(result, owner, no_expiry) }
  claim every link: Link {
    if links.has(link) and result.get(link.from) is some(end) {
      lasts(result, link.to, min(end, link.until))
    }
  }

  // Parties that are cut off can't keep the right alive, whatever links they have to each other.
  claim every circle: SpecSet<Text> {
    every party, end in result {
      if is_cut_off(circle, end, owners, links) { not circle.has(party) }
    }
  }

  var found = Map<Text, Moment>(), offers = Heap<Offer>()
  for owner in owners {
    found[owner] = no_expiry
    offers.push(Offer { to: owner, until: no_expiry }, lasts_longer)
  }

  // The longest offer goes first, so each party's links are followed only once.
  while offers.pop(lasts_longer) is some(offer) {
    invariant every link: Link {
      if links.has(link) and found.get(link.from) is some(end) {
        lasts(found, link.to, min(end, link.until))
          or offers.items().has(Offer { to: link.from, until: end })
      }
    }

    // A right never lands in a circle that's cut off.
    invariant every circle: SpecSet<Text> {
      every party, end in found {
        if is_cut_off(circle, end, owners, links) { not circle.has(party) }
      }
    }

    if found.get(offer.to) != offer.until { continue }
    pass_on(edit found, edit offers, links.from(offer.to), offer.until)
  }

  found
}

// The same as the last claim of `rights`, from the other side: whatever is true of the owners, and
// is passed on by each link that outlasts a moment, is true of a party whose right outlasts it.
pub proof fn rights_come_from_owners(
  owners: [Text],
  links: Links,
  found: Map<Text, Moment>,
  is_true_of: fn(Text) -> Bool,
  party: Text,
  at: Moment,
) {
  require every circle: SpecSet<Text> {
    every each, end in found {
      if is_cut_off(circle, end, owners, links) { not circle.has(each) }
    }
  }

  require every owner in owners { is_true_of(owner) }
  require every link: Link {
    if links.has(link) and at < link.until and is_true_of(link.from) { is_true_of(link.to) }
  }

  claim if found.get(party) is some(end) and at < end { is_true_of(party) }

  senders = SpecSet.of(links.delegations.keys()).union(SpecSet.of(links.member_positions.keys()))
  others = senders.with_key(party).filter(each => not is_true_of(each))
  if found.get(party) is some(end) and at < end { prove is_cut_off(others, end, owners, links) }
}
