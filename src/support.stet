// Who still has the right to delegate one entitlement, and until when.
//
// The right flows from the owners along links. A chain of links lasts as long as its shortest one,
// and a party's right lasts as long as its best chain. The search starts from the owners, so it
// never reaches a circle that only supports itself.

// An owner's right, and a membership, have no expiry. This is the last moment that there is.
pub const no_expiry: Moment = Moment.checked_from_micros(1 << 59) else panic("it fits")

// A grant that allows delegation, or a group's link to one of its members.
pub data Link { from: Text, to: Text, until: Moment }

// Whether the party's right lasts at least that long.
pub spec fn lasts(rights: Map<Text, Moment>, party: Text, until: Moment) -> Bool {
  rights.get(party) is some(end) and end >= until
}

// Whether these parties have no owner among them, and nothing from outside that lasts that long.
pub spec fn is_cut_off(
  circle: SpecSet<Text>,
  until: Moment,
  owners: [Text],
  links: [Link],
) -> Bool {
  (every owner in owners { not circle.has(owner) }) and every link in links {
    if circle.has(link.to) and link.until >= until { circle.has(link.from) }
  }
}

data Offer { to: Text, until: Moment }

spec fn is_offered(offers: [Offer], party: Text, until: Moment) -> Bool {
  any offer in offers { offer.to == party and offer.until >= until }
}

fn lasts_longer(a: Offer, b: Offer) -> Bool { a.until > b.until }

fn pass_on(edit offers: Heap<Offer>, links: [Link], end: Moment) {
  claim every offer in (old offers).items() { offers.items().has(offer) }
  claim every link in links {
    offers.items().has(Offer { to: link.to, until: min(end, link.until) })
  }

  claim every offer in offers.items() {
    (old offers).items().has(offer)
      or any link in links { offer == Offer { to: link.to, until: min(end, link.until) } }
  }

  for link in links {
    offers.push(Offer { to: link.to, until: min(end, link.until) }, lasts_longer)
  }
}

// Returns when each party's right ends. A party that has no right isn't in the result.
pub fn rights(owners: [Text], links: [Link]) -> Map<Text, Moment> {
  // Support stays: an owner keeps the right, and each link passes it on for as long as both last.
  claim every owner in owners { lasts(result, owner, no_expiry) }
  claim every link in links {
    if result.get(link.from) is some(end) { lasts(result, link.to, min(end, link.until)) }
  }

  // Parties that are cut off can't keep the right alive, whatever links they have to each other.
  claim every circle: SpecSet<Text> {
    every party, end in result {
      if is_cut_off(circle, end, owners, links) { not circle.has(party) }
    }
  }

  links_from = links.group_by(link => link.from)
  var found = Map<Text, Moment>(), offers = Heap<Offer>()
  for owner in owners {
    offers.push(Offer { to: owner, until: no_expiry }, lasts_longer)
  }

  // The longest offer goes first, so each party's links are followed only once.
  while offers.pop(lasts_longer) is some(offer) {
    invariant every owner in owners {
      lasts(found, owner, no_expiry) or is_offered(offers.items(), owner, no_expiry)
    }

    invariant every link in links {
      if found.get(link.from) is some(end) {
        lasts(found, link.to, min(end, link.until))
          or is_offered(offers.items(), link.to, min(end, link.until))
      }
    }

    // Neither a right nor an offer ever lands in a circle that's cut off.
    invariant every circle: SpecSet<Text> {
      every party, end in found {
        if is_cut_off(circle, end, owners, links) { not circle.has(party) }
      }
    }

    invariant every circle: SpecSet<Text> {
      every each in offers.items() {
        if is_cut_off(circle, each.until, owners, links) { not circle.has(each.to) }
      }
    }

    if found.get(offer.to) is some(end) and end >= offer.until { continue }
    found[offer.to] = offer.until
    onward = links_from.get(offer.to) else continue
    prove every link in links {
      if link.from == offer.to { onward.has(link) }
    }

    prove every link in onward { link.from == offer.to and links.has(link) }
    pass_on(edit offers, onward, offer.until)
  }

  found
}

// The same as the last claim of `rights`, from the other side: whatever is true of the owners, and
// is passed on by each link that outlasts a moment, is true of a party whose right outlasts it.
pub proof fn rights_come_from_owners(
  owners: [Text],
  links: [Link],
  found: Map<Text, Moment>,
  is_true_of: fn(Text) -> Bool,
  party: Text,
  at: Moment,
) {
  require every circle: SpecSet<Text> {
    every each, end in found {
      if is_cut_off(circle, end, owners, links) { not circle.has(each) }
    }
  }

  require every owner in owners { is_true_of(owner) }
  require every link in links {
    if at < link.until and is_true_of(link.from) { is_true_of(link.to) }
  }

  claim if found.get(party) is some(end) and at < end { is_true_of(party) }

  others =
    SpecSet.of(links.map(link => link.from)).with_key(party).filter(each => not is_true_of(each))
  if found.get(party) is some(end) and at < end { prove is_cut_off(others, end, owners, links) }
}
