// The indexes by which the rules find the rows that name a record.
part of state

pub data StudyIndexes { recipe: store.Index<Code> }

pub StudyIndexes is store.Indexes<Code, Study> {
  fn add_keys(edit self, _id: Code, study: Study) {
    for recipe in study.recipes { @recipe.add(recipe) }
  }
}

pub data LinkIndexes { market: store.Index<Code>, study: store.Index<Code> }

pub LinkIndexes is store.Indexes<LinkKey, Link> {
  fn add_keys(edit self, key: LinkKey, _link: Link) {
    (_, market, _, study) = key
    @market.add(market)
    @study.add(study)
  }
}

pub data ProductIndexes { recipe: store.Index<Code> }

pub ProductIndexes is store.Indexes<Code, Product> {
  fn add_keys(edit self, _id: Code, product: Product) {
    for change in product.recipes { @recipe.add(change.recipe) }
  }
}

pub data DesignIndexes { product: store.Index<Code>, claim_id: store.Index<Code> }

pub DesignIndexes is store.Indexes<Code, Design> {
  fn add_keys(edit self, _id: Code, design: Design) {
    @product.add(design.product)
    for id in design.claims { @claim_id.add(id) }
  }
}

pub data ListingIndexes { market: store.Index<Code> }

pub ListingIndexes is store.Indexes<ListingKey, Listing> {
  fn add_keys(edit self, key: ListingKey, _listing: Listing) {
    (_, market) = key
    @market.add(market)
  }
}
