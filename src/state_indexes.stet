// The other keys that people and grants are found by.
part of state

pub data PersonIndexes { token_hash: store.Index<Text> }

pub PersonIndexes is store.Indexes<Text, Person> {
  fn add_keys(edit self, _name: Text, person: Person) {
    if person.token_hash is some(hash) { @token_hash.add_unique(hash) }
  }
}

// The indexes that have the end in them let a search skip the grants that are over.
pub data GrantIndexes {
  grantor: store.Index<Text>,
  entitlement: store.Index<Text>,
  holder_and_end: store.Index<(Text, Moment)>,
  entitlement_and_end: store.Index<(Text, Moment)>,
  recuts_and_end: store.Index<(Int, Moment)>,  // by how many cuts came after the first, if any did
}

pub GrantIndexes is store.Indexes<Text, Grant> {
  fn add_keys(edit self, _id: Text, grant: Grant) {
    @grantor.add(grant.made.by)
    @entitlement.add(grant.entitlement)
    @holder_and_end.add((grant.holder, grant.ends_at()))
    @entitlement_and_end.add((grant.entitlement, grant.ends_at()))
    if grant.cuts.size > 1 { @recuts_and_end.add((grant.cuts.size - 1, grant.ends_at())) }
  }
}
